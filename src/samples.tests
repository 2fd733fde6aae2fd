// Manifests that several modules' tests use.

// Only best fit gets through this one.
pub const tight_floor = """
  # A tight floor
  floor 11
  in list 4
  in b 1
  in map 3
  in B 1

  out map
  out list
  in x7 2
    in\tlist  4
  out b

  """
