import test_tabs { BrowserTab, css, wait }
import ./playing { drag, open_game, take_up_the_hoards_road, tap }
import ./realm/places { Place }

with test_tabs

const cut_off = "Cut off from the Hoard"
const long_round: List<Place> = [:applegarth, :barleywick, :silkmere, :saltmarket]
const no_way = "No way to Barleywick, Silkmere and Saltmarket"

// What a cart's button says, apart from its name and its round.
fn status_of(tab: BrowserTab, livery: Str) -> List<Text> { tab.texts(css(".{livery} small")) }

fn add_stops(tab: BrowserTab, cart: Str, towns: [Place]) {
  tab.click(cart)
  for town in towns { tap(tab, town) }
  tab.click("Done")
}

fn build_from_the_hoard(tab: BrowserTab, town: Place) {
  drag(tab, [Place.hoard.at(), town.at()])
  tab.pointer_up()
}

// Each thing that a button says in turn, looking at every frame.
fn watch(tab: BrowserTab, livery: Str, seconds: Int) -> List<Text> {
  var seen = List<Text>()
  for _ in 0..seconds * 4 {
    status = status_of(tab, livery).join(". ")
    if seen.last() != status { seen.push(status) }
    wait(250ms)
  }

  seen
}

test "a cart that's cut off from the Hoard says so, and says where it's going" {
  set_time_limit(12m)
  tab = open_game()
  add_stops(tab, "Crimson cart", [:applegarth])
  wait(9s)
  take_up_the_hoards_road(tab)
  lap: List<Text> = ["To Applegarth", "Changing coins", "To Highcrown", "Changing coins"]
  seen = watch(tab, "crimson", 60)
  expect seen == List.filled_by(max(seen.size, 12), k => "{lap[k % 4]}. {cut_off}")

  build_from_the_hoard(tab, :highcrown)
  expect not tab.has_text(css(".crimson"), cut_off)
}

test "a cart names all the stops that it can't reach, and waits at the one that it can" {
  set_time_limit(12m)
  tab = open_game()
  add_stops(tab, "Azure cart", long_round)
  expect status_of(tab, "azure") == ["To Applegarth", no_way]
  wait(1s)
  take_up_the_hoards_road(tab)
  doings: List<Text> = ["To Applegarth", "Changing coins", "Waiting for a road"]
  expect watch(tab, "azure", 30) == doings.map(doing => "{doing}. {no_way}. {cut_off}")
}

test "a cart with no way to its only stop waits at the Hoard, until there's a road" {
  set_time_limit(12m)
  tab = open_game()
  expect status_of(tab, "azure") == ["Idle"]
  add_stops(tab, "Azure cart", [:silkmere])
  expect watch(tab, "azure", 3) == ["Waiting for a road. No way to Silkmere"]
  build_from_the_hoard(tab, :silkmere)
  expect status_of(tab, "azure") == ["To Silkmere"]
}
