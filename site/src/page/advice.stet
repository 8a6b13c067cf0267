// What the steward thinks that the player should do next.
import ../money/coins { penny }
import ../realm/kingdom { Kingdom }
import ../realm/places { Place, towns }
import ../realm/roads { Road }

// No road between neighbors needs more leagues than this.
const usual_road = 65

// One neighbor sends a fair about 40 visitors, so this is the most that it can be counted on for.
const one_neighbors_visitors = 35

pub fn of(kingdom: Kingdom) -> Text {
  about_hosts_roads(kingdom)
    else about_fair(kingdom)
    else about_neglect(kingdom)
    else about_glut(kingdom)
    else about_paving(kingdom)
    else "Trade between towns earns renown, and each customer who gives up costs some."
}

fn has_cart(kingdom: Kingdom, town: Place) -> Bool {
  kingdom.carts().any(cart => cart.round.has(town) and not cart.is_cut_off(kingdom.roads))
    and kingdom.roads.connects(:hoard, town)
}

fn about_hosts_roads(kingdom: Kingdom) -> Text? {
  host = (try kingdom.court.hearing).host
  if kingdom.market.fair.stage == :quiet { return none }
  needed = kingdom.court.verdicts.next_terms().least_served
  match kingdom.roads.neighbors(host).count(place => place != :hoard) {
    0 => "Build {host.title} a road to another town, or its fair will have no visitors."
    1 if needed > one_neighbors_visitors =>
      "Build {host.title} another road to a town. One neighbor sends only about 40 visitors."
    else => none
  }
}

fn about_fair(kingdom: Kingdom) -> Text? {
  :announced(town) = kingdom.market.fair.stage else return none
  if kingdom.carts_sent_to is none {
    "{town.title} is getting ready for a fair. Tap it, and send every cart there."
  } else {
    "{town.title} is getting ready for a fair, and will need plenty of small change."
  }
}

fn about_neglect(kingdom: Kingdom) -> Text? {
  open_markets =
    towns.filter(town => town.is_great_market() and kingdom.roads.neighbors(town).size > 0)
  town = try open_markets.first_where(market => not has_cart(kingdom, market))
  if kingdom.roads.connects(:hoard, town) {
    "No cart calls at {town.title}. Choose a cart below, and then tap the town."
  } else {
    "{town.title} is rich, but its small change is draining away. Drag a road to it from the Hoard."
  }
}

fn about_glut(kingdom: Kingdom) -> Text? {
  if kingdom.market.coins_in(:hoard)[penny] > 60 { return none }
  town = try towns.first_where(
    village => kingdom.market.coins_in(village)[penny] > 120 and not has_cart(kingdom, village)
  )
  "The Hoard is low on pennies, and {town.title} has heaps. Put it on a round to buy them back."
}

fn about_paving(kingdom: Kingdom) -> Text? {
  if kingdom.paving_left() < usual_road { return none }
  town = try towns.first_where(lonely => kingdom.roads.neighbors(lonely).is_empty())
  "{town.title} trades with nobody. Drag a road to it from another town."
}

test "the steward leads a new player through a first road and a first round" {
  var realm = Kingdom.opening(1)
  expect of(realm).starts_with("Silkmere is rich")
  realm.build_road(Road(:hoard, :silkmere))
  expect of(realm).starts_with("No cart calls at Silkmere")
  expect realm.toggle_stop(:azure, :silkmere)
  expect of(realm).starts_with("Trade between towns")
}

test "the steward doesn't count on a cart that can't get to a town" {
  var realm = Kingdom.opening(1)
  expect realm.toggle_stop(:crimson, :silkmere)
  _ = realm.step(0.1)
  realm.remove_road(:hoard, :highcrown)
  realm.build_road(Road(:hoard, :silkmere))
  expect not has_cart(realm, :silkmere)
  expect realm.toggle_stop(:azure, :silkmere) and has_cart(realm, :silkmere)
}

test "a spare cart that's sent where the steward says refills the Hoard with pennies" {
  var realm = Kingdom.opening(1)
  realm.build_road(Road(:hoard, :silkmere))
  expect realm.toggle_stop(:azure, :silkmere)
  for _ in 0..6 * 60 * 10 { _ = realm.step(0.1) }
  advised = about_glut(realm) else panic("the steward has noticed nothing")
  village = towns.first_where(town => advised.contains(town.title)) else panic("no town is named")

  expect realm.market.coins_in(:hoard)[penny] < 20 and realm.toggle_stop(:violet, village)
  var most = 0
  for _ in 0..2 * 60 * 10 {
    _ = realm.step(0.1)
    most = max(most, realm.market.coins_in(:hoard)[penny])
  }

  expect most > 40
}
