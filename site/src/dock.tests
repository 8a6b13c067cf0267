import shading { vec2 }
import test_tabs { BoundingBox, BrowserTab, becomes_true, css, wait }
import ./art/metals
import ./art/stalls
import ./money/coins { crown }
import ./playing {
  drag, expect_readable, open_game, open_on_a_desktop, open_saved, pixel_of, resize,
  take_up_the_hoards_road, tap, windows,
}
import ./realm/carts { Livery }
import ./realm/kingdom { Kingdom }
import ./realm/places { Place }
import ./realm/setups { give_every_cart, master_of_the_mint }

// `playing.open_game` says why these tests set a time limit.
with test_tabs

const cut_off = "Cut off from the Hoard"
const long_round: List<Place> = [:applegarth, :barleywick, :silkmere, :saltmarket]
const no_way = "No way to Barleywick, Silkmere and Saltmarket"

// What a cart's button says, apart from its name and its round.
fn status_of(tab: BrowserTab, livery: Str) -> List<Text> { tab.texts(css(".{livery} small")) }

fn add_stops(tab: BrowserTab, cart: Str, towns: [Place]) {
  tab.click(cart)
  for town in towns { tap(tab, town) }
  tab.click("Done")
}

// Each thing that a button says in turn, looking at every frame.
fn watch(tab: BrowserTab, livery: Str, seconds: Int) -> List<Text> {
  var seen = List<Text>()
  for _ in 0..seconds * 4 {
    status = status_of(tab, livery).join(". ")
    if seen.last() != status { seen.push(status) }
    wait(250ms)
  }

  seen
}

test "a cart that's cut off from the Hoard says so, and says where it's going" {
  set_time_limit(12m)
  tab = open_game()
  add_stops(tab, "Crimson cart", [:applegarth])
  wait(9s)
  take_up_the_hoards_road(tab)
  lap: List<Text> = ["To Applegarth", "Changing coins", "To Highcrown", "Changing coins"]
  seen = watch(tab, "crimson", 60)
  expect seen == List.filled_by(max(seen.size, 12), k => "{lap[k % 4]}. {cut_off}")

  drag(tab, [:hoard, :highcrown])
  expect not tab.has_text(css(".crimson"), cut_off)
}

test "a cart names all the stops that it can't reach, and waits at the one that it can" {
  set_time_limit(12m)
  tab = open_game()
  add_stops(tab, "Azure cart", long_round)
  expect status_of(tab, "azure") == ["To Applegarth", no_way]
  wait(1s)
  take_up_the_hoards_road(tab)
  doings: List<Text> = ["To Applegarth", "Changing coins", "Waiting for a road"]
  expect watch(tab, "azure", 30) == doings.map(doing => "{doing}. {no_way}. {cut_off}")
}

test "a cart with no way to its only stop waits at the Hoard, until there's a road" {
  set_time_limit(12m)
  tab = open_game()
  expect status_of(tab, "azure") == ["Idle"]
  add_stops(tab, "Azure cart", [:silkmere])
  expect watch(tab, "azure", 3) == ["Waiting for a road. No way to Silkmere"]
  expect tab.count(css(".azure .mark")) == 1
  drag(tab, [:hoard, :silkmere])
  expect status_of(tab, "azure") == ["To Silkmere"] and tab.count(css(".mark")) == 0
}

fn expect_all_in_view(tab: BrowserTab, window: BoundingBox) {
  for livery in Livery.all { expect_readable(tab, ".order.{livery.name}", window) }
  expect_readable(tab, ".order.dragon", window)
  expect tab.bounding_box(css(".map")).height * 2 >= window.height
}

fn open_with_five_long_rounds() -> BrowserTab {
  var realm = master_of_the_mint()
  give_every_cart(edit realm, long_round)
  open_saved(realm)
}

const long_round_text = "Applegarth → Barleywick → Silkmere → Saltmarket"

test "in a wide window, five long rounds and their missing roads can all be read" {
  set_time_limit(12m)
  tab = open_with_five_long_rounds()
  for (width, height) in [(1280, 720), (1100, 800)] {
    expect_all_in_view(tab, resize(tab, width, height))
    expect tab.texts(css(".order .round")) == List<Text>.filled(5, long_round_text)
    expect Livery.all.all(livery => status_of(tab, livery.name).has(no_way))
  }
}

test "on a phone, all six buttons are in view, and choosing a cart shows all that it has to say" {
  set_time_limit(12m)
  tab = open_with_five_long_rounds()
  window = resize(tab, 390, 800)
  expect_all_in_view(tab, window)
  expect tab.bounding_boxes(css(".order [aria-label='Lacks a road']")).size == 5

  tab.click("Rose cart")
  expect tab.texts(css(".cart-card > *")) == ["Rose To Applegarth", long_round_text, no_way]
  expect_readable(tab, ".cart-card", window)
  expect_all_in_view(tab, window)
}

test "at 1280 by 720, no sign covers a coin stack" {
  set_time_limit(12m)
  tab = open_game(is_paused: true)
  _ = resize(tab, 1280, 720)
  top = tab.bounding_box(css("canvas")).y
  for place in Place.all {
    // A stack's foot is an oval, and the crowns have the deepest.
    foot = stalls.stack_at(place, crown) + vec2(0, metals.radius(crown) * 0.6)
    expect tab.bounding_box(css(".sign", showing: place.title)).y
      >= top + F64(pixel_of(tab, foot).y)
  }
}

// Every cart is waiting, is cut off, and can't reach the four towns with the longest names.
fn wordiest() -> Kingdom {
  var realm = master_of_the_mint()
  give_every_cart(edit realm, [:eelmarsh])
  while realm.carts().any(cart => cart.place != :eelmarsh) {
    _ = realm.step(0.1)
    if realm.carts().all(cart => cart.place != :hoard) { realm.remove_road(:hoard, :highcrown) }
  }

  realm.remove_road(:highcrown, :eelmarsh)
  give_every_cart(edit realm, [:applegarth, :barleywick, :highcrown, :saltmarket])
  for _ in 0..200 { _ = realm.step(0.1) }
  realm
}

test "in any window, the most that the dock can say is readable, and leaves the map where it was" {
  set_time_limit(12m)
  has_touch_screen = each(false, true)
  plain = open_game(is_paused: true, has_touch_screen: has_touch_screen)
  maps = windows.map(((width, height)) => {
    _ = resize(plain, width, height)
    plain.bounding_box(css(".map"))
  })

  plain.close()
  tab = open_saved(wordiest(), has_touch_screen: has_touch_screen)
  all_said: List<Text> = [
    "Waiting for a road",
    "No way to Applegarth, Barleywick, Highcrown and Saltmarket",
    cut_off,
  ]

  tab.click("Crimson cart")
  for k, (width, height) in windows {
    window = resize(tab, width, height)
    expect_all_in_view(tab, window)
    expect_readable(tab, ".masthead", window)
    expect (window, tab.bounding_box(css(".map"))) == (window, maps[k])
    if width >= 1100 and height >= 450 {
      expect Livery.all.all(livery => status_of(tab, "order.{livery.name}") == all_said)
    } else {
      expect status_of(tab, "cart-card") == all_said
      expect_readable(tab, ".cart-card", tab.bounding_box(css(".map")))
    }
  }
}

test "the dragon won't fly to the Hoard, and its button follows its flight and its nap" {
  set_time_limit(12m)
  tab = open_on_a_desktop()
  tab.click("Wake the dragon")
  tap(tab, :hoard)
  expect tab.texts(css(".dragon span")) == ["Flies change to any town"]
  expect tab.attribute("Wake the dragon", "aria-pressed") == "true"

  tap(tab, :silkmere)
  tab.click("Play")
  for doing in [
    "Flying to Silkmere",
    "Changing coins",
    "Flying to The Hoard",
    "Napping for 60 s",
    "Napping for 59 s",
  ] {
    expect tab.texts(css(".dragon span")) == [doing]
    expect becomes_true(10s, () => {
      expect tab.is_disabled("Wake the dragon")
      tab.texts(css(".dragon span")) != [doing]
    })
  }
}
