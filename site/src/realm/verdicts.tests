import ./setups { rebuke, verdicts_of }

fn ruling_on(charters: Int, served: Size, kept_waiting: Size) -> Ruling {
  var given = verdicts_of(places.towns[..charters])
  given.judge(:ewesdale, Counts { served, kept_waiting })
  expect given.all.size == charters + 1
  given.all[charters].ruling
}

test ruling_on {
  0, 25, 12 => :charter
  0, 24, 0  => :rebuke
  0, 60, 13 => :rebuke
  0, 24, 13 => :rebuke
  3, 40, 6  => :charter
  3, 39, 6  => :rebuke
  3, 40, 7  => :rebuke
  6, 55, 0  => :charter
  6, 90, 1  => :rebuke
}

test "a charter makes the terms harder, and a rebuke leaves them as they were" {
  for (charters, rebukes, terms) in [
    (0, 1, Terms { least_served: 25, most_waiting: 12 }),
    (3, 2, Terms { least_served: 40, most_waiting: 6 }),
    (6, 0, Terms { least_served: 55, most_waiting: 0 }),
  ] {
    var given = verdicts_of(places.towns[..charters])
    rebuke(edit given, :ewesdale, rebukes)
    expect given.next_terms() == terms
  }
}

test "each verdict's terms are those that it was given on" {
  var given = verdicts_of(places.towns[..2])
  rebuke(edit given, :ewesdale, 2)
  expect List.filled_by(4, k => given.terms_at(k).least_served) == [25, 30, 35, 35]
}

test "the seventh charter wins the game, and the third rebuke loses it" {
  var given = verdicts_of(places.towns[..6])
  rebuke(edit given, :ewesdale, 2)
  expect given.ending() is none and not given.has_charter(:ewesdale)
  kept_waiting: Size = each(0, 1)
  given.judge(:ewesdale, Counts { served: 55, kept_waiting })
  expect given.ending() == (if kept_waiting == 0 { Ending.won } else { Ending.lost })
  expect given.has_charter(:ewesdale) == (kept_waiting == 0) and not given.may_judge(:ewesdale)
}
