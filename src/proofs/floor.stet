// Lemmas about the floor.
part of floor

proof fn crates_are_apart(rows: [Row]) {
  require are_apart(rows)
  claim never_overlap(crates_in(rows))

  last = rows.last() else return
  earlier = rows[..rows.size - 1]
  crates_are_apart(earlier)
  prove every j in 0..last.count {
    is_clear(last.crate_list()[..j], last.crate_list()[j].at, last.first.size())
  }

  prove every crate in last.crate_list() {
    is_clear(crates_in(earlier), crate.at, crate.size())
  } by {
    prove every address in crate.at..crate.end {
      every other in earlier { not other.covers(address) }
    } by {
      covers_its_crates(last, address)
    }

    clear_of_rows(earlier, crate.at, crate.size())
  }
}

proof fn clear_of_rows(rows: [Row], at: Int, size: Int) {
  require size > 0
  claim (every row in rows {
    every address in at..at + size { not row.covers(address) }
  }) == is_clear(crates_in(rows), at, size)

  prove every crate in crates_in(rows) {
    crate.end <= at or at + size <= crate.at or any row in rows { row.covers(max(at, crate.at)) }
  } by {
    cover_their_crates(rows, max(at, crate.at))
  }
}
