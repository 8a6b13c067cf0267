// The first towns have a charter each, and then Ewesdale has these rebukes.
fn after(charters: Int, rebukes: Int = 0) -> Verdicts {
  var given = Verdicts()
  for town in places.towns[..charters] { given.judge(town, Counts { served: 99, kept_waiting: 0 }) }
  for _ in 0..rebukes {
    given.judge(:ewesdale, Counts { served: 0, kept_waiting: 0 })
  }

  given
}

fn ruling_on(charters: Int, served: Size, kept_waiting: Size) -> Ruling {
  var given = after(charters)
  given.judge(:ewesdale, Counts { served, kept_waiting })
  expect given.all.size == charters + 1
  given.all[charters].ruling
}

test ruling_on {
  0, 25, 12 => :charter
  0, 24, 0  => :rebuke
  0, 60, 13 => :rebuke
  0, 24, 13 => :rebuke
  3, 40, 6  => :charter
  3, 39, 6  => :rebuke
  3, 40, 7  => :rebuke
  6, 55, 0  => :charter
  6, 90, 1  => :rebuke
}

test "a charter makes the terms harder, and a rebuke leaves them as they were" {
  expect after(0, rebukes: 1).next_terms() == Terms { least_served: 25, most_waiting: 12 }
  expect after(3, rebukes: 2).next_terms() == Terms { least_served: 40, most_waiting: 6 }
  expect after(6).next_terms() == Terms { least_served: 55, most_waiting: 0 }
  expect List.filled_by(4, k => after(2, rebukes: 2).terms_at(k).least_served) == [25, 30, 35, 35]
}

test "the seventh charter wins the game, and the third rebuke loses it" {
  var given = after(6, rebukes: 2)
  expect given.ending() is none and not given.has_charter(:ewesdale)
  kept_waiting: Size = each(0, 1)
  given.judge(:ewesdale, Counts { served: 55, kept_waiting })
  expect given.ending() == (if kept_waiting == 0 { Ending.won } else { Ending.lost })
  expect given.has_charter(:ewesdale) == (kept_waiting == 0) and not given.may_judge(:ewesdale)
}
