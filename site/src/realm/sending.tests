// Sending every cart to the fair.
import ./carts { next_calls }
import ./kingdom { Kingdom }
import ./places { Place }
import ./roads { Road }
import ./setups {
  before_applegarths_fair, give_every_cart, master_of_the_mint, played_until, with_fair,
}

fn rounds(realm: Kingdom) -> List<Text> {
  realm.carts().map(cart => cart.round.map(stop => stop.title).join(" → "))
}

fn at_closing(realm: Kingdom) -> Kingdom {
  played_until(realm, now => now.market.fair.stage == :quiet)
}

test "carts are sent once for each fair, and their rounds go back as it closes" {
  var realm = before_applegarths_fair()
  expect realm.send_carts_to_fair()
  while realm.market.fair.stage != :quiet {
    expect not realm.send_carts_to_fair()
    expect rounds(realm)[..2] == ["Applegarth → Highcrown → Eelmarsh", "Applegarth"]
    _ = realm.step(0.1)
  }

  while realm.market.fair.stage == :quiet {
    expect not realm.send_carts_to_fair()
    expect rounds(realm)[..2] == ["Highcrown → Eelmarsh", ""]
    _ = realm.step(0.1)
  }

  expect realm.carts()[1].status(realm.roads) == :idle
  expect realm.send_carts_to_fair() and realm.carts()[1].round[0] == realm.market.fair.host()
}

test "a cart that's between two stops turns back for the host, and then finishes its lap" {
  var realm = Kingdom.opening(1)
  expect realm.toggle_stop(:crimson, :eelmarsh)
  realm = played_until(realm, now => now.carts()[0].place == :eelmarsh)
  realm = with_fair(realm, :announced(:applegarth), 25)
  expect realm.send_carts_to_fair()
  expect realm.carts()[0].status(realm.roads) == :bound_for(:applegarth)

  turning = played_until(realm, now => now.carts()[0].place != :eelmarsh).carts()[0].walker.at
  expect places.place_at(turning) == :eelmarsh
  expect next_calls(edit realm, 3) == [Place.applegarth, :eelmarsh, :hoard]
}

test "a round that's changed after the press stays, and a cart that's earned after it isn't sent" {
  var realm = before_applegarths_fair()
  expect realm.send_carts_to_fair() and realm.toggle_stop(:crimson, :eelmarsh)
  expect realm.carts().size == 2
  realm = played_until(realm, now => now.carts().size == 3)
  expect rounds(realm) == ["Applegarth → Highcrown", "Applegarth", ""]
  expect realm.carts()[2].status(realm.roads) == :idle
  expect rounds(at_closing(realm)) == ["Applegarth → Highcrown", "", ""]
}

test "a host that no road leads to waits at the front of the round, until one does" {
  var realm = with_fair(Kingdom.opening(1), :announced(:barleywick), 25)
  expect realm.send_carts_to_fair() and rounds(realm)[0] == "Barleywick → Highcrown"
  expect realm.carts()[0].stops_out_of_reach(realm.roads) == [Place.barleywick]
  expect realm.roads.all.size == 4 and realm.dragon.doing == :sleeping
  var unjoined = copy realm
  expect next_calls(edit unjoined, 3) == [Place.highcrown, :hoard, :highcrown]

  realm = played_until(realm, now => now.carts()[0].status(now.roads) == :trading(:highcrown))
  _ = realm.step(0.1)
  realm.build_road(Road(:hoard, :silkmere))
  expect next_calls(edit realm, 1) == [Place.barleywick]
}

test "five carts with full rounds are all sent, and all get their last towns back" {
  var realm = with_fair(master_of_the_mint(), :open(:applegarth), 45)
  give_every_cart(edit realm, [:highcrown, :eelmarsh, :silkmere, :ewesdale])
  before = rounds(realm)
  expect realm.send_carts_to_fair()
  expect rounds(realm) == List<Text>.filled(5, "Applegarth → Highcrown → Eelmarsh → Silkmere")
  expect rounds(at_closing(realm)) == before
}
