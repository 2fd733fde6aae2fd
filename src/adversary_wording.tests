test "a million crates stay under their heading" {
  played = first_fit.play(Level { stock_limit: 1_000_000, rounds: 2 })
  expect report(played).lines()[2..5] == [
    "round  crate size    arrived  shipped out  floor needed",
    "    1           1  1,000,000      500,000     1,000,000",
    "    2           2    250,000      750,000     1,500,000",
  ]
}
