// Drawing a cart's round, and what's said when a town won't fit.
import test_tabs { BrowserTab, css, wait }
import ./playing { drag, load, messages, open_on_a_desktop, reload, saved_game, tap }
import ./realm/kingdom { Kingdom }
import ./realm/places { Place }
import ./realm/setups { before_applegarths_fair, in_the_fairs_last_second }

// `playing.open_game` says why these tests set a time limit.
with test_tabs

const no_room = "A round starts at the hoard, and calls at up to 4 towns."

fn crimsons_round(tab: BrowserTab) -> Text { tab.texts(css(".order.crimson .round"))[0] }

fn is_crimson_chosen(tab: BrowserTab) -> Bool {
  tab.attribute("Crimson cart", "aria-pressed") == "true"
}

fn draw_crimsons_round(tab: BrowserTab, through: [Place]) {
  tab.click("Crimson cart")
  drag(tab, through)
}

test "a drag through too many towns keeps the first four, with a message for each that's left out" {
  set_time_limit(12m)
  tab = open_on_a_desktop()
  draw_crimsons_round(tab, [:silkmere, :barleywick, :applegarth, :eelmarsh, :saltmarket])
  expect crimsons_round(tab) == "Silkmere → Barleywick → Applegarth → Eelmarsh"
  expect not is_crimson_chosen(tab) and messages(tab) == [no_room]

  reload(tab)
  draw_crimsons_round(tab, places.towns[..6])
  expect crimsons_round(tab) == "Highcrown → Silkmere → Saltmarket → Barleywick"
  expect messages(tab) == [no_room, no_room]
}

test "a drag passes over the Hoard and a town that it has met, but a tap on the Hoard is refused" {
  set_time_limit(12m)
  tab = open_on_a_desktop()
  draw_crimsons_round(tab, [:eelmarsh, :applegarth, :eelmarsh, :hoard, :ewesdale])
  expect crimsons_round(tab) == "Eelmarsh → Applegarth → Ewesdale" and messages(tab).is_empty()

  tab.click("Crimson cart")
  tap(tab, :hoard)
  expect crimsons_round(tab) == "Eelmarsh → Applegarth → Ewesdale"
  expect is_crimson_chosen(tab) and messages(tab) == [no_room]
}

// Crimson's round was Highcrown → Eelmarsh and then these towns. The fair is about to close.
fn sent_to_applegarth(more_stops: [Place]) -> Kingdom {
  var realm = before_applegarths_fair()
  for town in more_stops { expect realm.toggle_stop(:crimson, town) }
  expect realm.send_carts_to_fair()
  in_the_fairs_last_second(realm)
}

fn round_after_closing(tab: BrowserTab) -> Text {
  tab.click("Play")
  wait(1500ms)
  tab.click("Pause")
  expect saved_game(tab).market.fair.stage == :quiet
  crimsons_round(tab)
}

test "a drag that comes to a sent cart's own round is no change, but a longer or shorter one is" {
  set_time_limit(12m)
  tab = open_on_a_desktop()
  towns: List<Place> = [:applegarth, :highcrown, :eelmarsh, :saltmarket, :ewesdale]
  load(tab, sent_to_applegarth([:saltmarket]))
  draw_crimsons_round(tab, towns)
  expect messages(tab) == [no_room]
  expect round_after_closing(tab) == "Highcrown → Eelmarsh → Saltmarket"

  with_room = sent_to_applegarth([])
  load(tab, with_room)
  draw_crimsons_round(tab, towns[..4])
  expect round_after_closing(tab) == "Applegarth → Highcrown → Eelmarsh → Saltmarket"

  load(tab, with_room)
  draw_crimsons_round(tab, towns[..2])
  expect round_after_closing(tab) == "Applegarth → Highcrown"
}
