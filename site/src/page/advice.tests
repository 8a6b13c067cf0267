import ../realm/setups {
  before_applegarths_fair, master_of_the_mint, played_until, verdicts_of, with_verdicts,
}

fn at_announcement(realm: Kingdom) -> Kingdom {
  played_until(realm, now => now.market.fair.stage is :announced(_))
}

test "from announcement to closing, the steward wants a road to another town, and not to the Hoard" {
  var realm = Kingdom.opening(1)
  for road in copy realm.roads.all { realm.remove_road(road.from, road.to) }
  realm.build_road(Road(:hoard, :silkmere))
  var asked = 0
  for _ in 0..140 * 10 {
    _ = realm.step(0.1)
    is_asking = of(realm).starts_with("Build Silkmere a road to another town")
    expect is_asking == (realm.market.fair.stage != :quiet)
    if is_asking { asked += 1 }
  }

  expect 699 <= asked <= 702
}

test "one neighbor is enough for a fair that needs 35 visitors, but not for 40" {
  for charters in [2, 3] {
    var realm = with_verdicts(Kingdom.opening(1), verdicts_of(towns[..charters]))
    realm.remove_road(:highcrown, :applegarth)
    realm.remove_road(:silkmere, :barleywick)
    said = of(at_announcement(realm))
    expect said.starts_with(
      if charters == 2 { "Eelmarsh is getting ready" } else { "Build Eelmarsh another road" }
    )
  }
}

test "the steward asks for a second road to Saltmarket, until it has one" {
  given = verdicts_of(towns.filter(town => town != :saltmarket and town != :ewesdale))
  var realm = with_verdicts(master_of_the_mint(), given)
  realm.build_road(Road(:eelmarsh, :saltmarket))
  realm = at_announcement(realm)
  terms = realm.court.verdicts.next_terms()
  expect realm.court.hearing?.host == :saltmarket
    and (terms.least_served, terms.most_waiting) == (50, 2)
  expect of(realm).starts_with("Build Saltmarket another road")

  // It's too late once the fair has closed, though its verdict is still to come.
  closed = played_until(realm, now => now.market.fair.stage == :quiet)
  expect closed.court.hearing is not none and not of(closed).starts_with("Build")

  realm.build_road(Road(:ewesdale, :saltmarket))
  expect of(realm).starts_with("Saltmarket is getting ready")
}

test "the steward asks for a road before the carts, and for those only until the fair opens" {
  var realm = before_applegarths_fair()
  opened = played_until(realm, now => now.market.fair.stage is :open(_))
  expect of(realm) == "Applegarth is getting ready for a fair. Tap it, and send every cart there."
  expect not of(opened).contains("fair")

  realm.remove_road(:highcrown, :applegarth)
  expect of(realm).starts_with("Build Applegarth a road")
  expect realm.send_carts_to_fair() and of(realm).starts_with("Build Applegarth a road")
}
