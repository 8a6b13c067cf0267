// The button that sends every cart to the fair.
import shading
import test_tabs { BrowserTab, becomes_true, css, wait }
import ./playing {
  Pointer, drag, is_inside, load, open_game, open_saved, patches, pixel_of, reload, resize,
  saved_game, tap, windows,
}
import ./realm/kingdom { Kingdom }
import ./realm/places { Place }
import ./realm/setups {
  before_applegarths_fair, in_the_fairs_last_second, master_of_the_mint, verdicts_of, with_fair,
  with_verdicts,
}

// `playing.open_game` says why these tests set a time limit.
with test_tabs

const send = "Send every cart to the fair"
const no_round = "Draw its round"

fn rounds(tab: BrowserTab) -> List<Text> { tab.texts(css(".order .round")) }

// Each place whose card has the button, and what it reads.
fn buttons(tab: BrowserTab) -> List<Text> {
  var found = List<Text>()
  for place in Place.all {
    tab.press_in(place.title, "enter")
    for words in tab.texts(css(".send-carts button")) { found.push("{place.title}: {words}") }
  }

  tab.press("escape")
  found
}

test "the host's card sends every cart, once, and the rounds go back when the fair closes" {
  set_time_limit(12m)
  tab = open_saved(before_applegarths_fair())
  tab.click("Play")
  expect tab.texts(css(".advice"))
    == ["Applegarth is getting ready for a fair. Tap it, and send every cart there."]
  expect buttons(tab) == ["Applegarth: {send}"]

  tap(tab, :applegarth)
  tab.click(send)
  expect rounds(tab) == ["Applegarth → Highcrown → Eelmarsh", "Applegarth"]
  expect tab.is_disabled("Carts sent") and not tab.is_visible(send)
  expect tab.texts(css(".advice"))
    == ["Applegarth is getting ready for a fair, and will need plenty of small change."]

  // The press was saved at once.
  reload(tab)
  expect rounds(tab) == ["Applegarth → Highcrown → Eelmarsh", "Applegarth"]
  expect buttons(tab) == ["Applegarth: Carts sent"]

  load(tab, in_the_fairs_last_second(saved_game(tab)))
  expect buttons(tab) == ["Applegarth: Carts sent"]
  tab.click("Fast")
  wait(500ms)
  expect rounds(tab)[..2] == ["Highcrown → Eelmarsh", no_round]
  expect buttons(tab).is_empty()
  expect becomes_true(10s, () => tab.texts(css(".azure small")) == ["Idle"])

  expect becomes_true(20s, () => tab.has_text(css(".bulletin"), "fair opens"))
  tab.click("Pause")
  host = saved_game(tab).court.hearing?.host else panic("there's no fair")
  expect host != :applegarth and buttons(tab) == ["{host.title}: {send}"]
  tap(tab, host)
  expect not tab.is_disabled(send)
}

test "a round that's tapped after the press stays, but one that's only drawn over goes back" {
  set_time_limit(12m)
  tab = open_saved(before_applegarths_fair())
  tap(tab, :applegarth)
  tab.click(send)
  tab.click("Crimson cart")
  tap(tab, :eelmarsh)
  tab.click("Azure cart")
  drag(tab, [:hoard, :applegarth])
  expect rounds(tab) == ["Applegarth → Highcrown", "Applegarth"] and not tab.is_visible("Done")

  load(tab, in_the_fairs_last_second(saved_game(tab)))
  tab.click("Play")
  wait(1500ms)
  expect rounds(tab) == ["Applegarth → Highcrown", no_round, no_round]
}

test "the dock says when there's no way to the host, and the button builds none" {
  set_time_limit(12m)
  tab = open_saved(with_fair(Kingdom.opening(1), :announced(:barleywick), 25))
  tap(tab, :barleywick)
  tab.click(send)
  expect rounds(tab) == ["Barleywick → Highcrown", "Barleywick"]
  expect tab.texts(css(".crimson small")) == ["To Highcrown", "No way to Barleywick"]
  expect tab.is_visible("78 leagues of paving") and tab.is_visible("Flies change to any town")
}

test "after the ending, a press in a paused fair's last second moves no coin, and is soon undone" {
  set_time_limit(12m)
  var realm = with_verdicts(Kingdom.opening(1), verdicts_of([], rebukes: 3))
  realm.play_on()
  tab = open_saved(with_fair(realm, :open(:eelmarsh), 1))
  tap(tab, :eelmarsh)
  tab.click(send)
  expect rounds(tab) == ["Eelmarsh → Highcrown", "Eelmarsh"]
  expect saved_game(tab).carts_sent_to == :eelmarsh
  expect saved_game(tab).market.ledger == realm.market.ledger

  tab.click("Play")
  wait(1250ms)
  expect rounds(tab) == ["Highcrown", no_round] and tab.count(css(".send-carts")) == 0
}

// Highcrown's card has three roads and three receipts.
fn at_highcrowns_fair() -> Kingdom { with_fair(master_of_the_mint(), :announced(:highcrown), 25) }

fn expect_the_button_in_view(tab: BrowserTab) {
  (button, card) =
    (tab.bounding_box(css(".send-carts button")), tab.bounding_box(css(".place-card")))
  expect is_inside(button, card) and is_inside(card, tab.bounding_box(css(".map")))
  expect not tab.overflows_horizontally(css(".send-carts button"))
}

test "the whole button can be seen without scrolling, and pressed with the keyboard alone" {
  set_time_limit(12m)
  tab = open_game(is_paused: true, window: each((1280, 720), (390, 800), (667, 375)))
  load(tab, at_highcrowns_fair())
  tab_to(tab, "Highcrown")
  tab.press("enter")
  expect tab.count(css(".receipt")) == 3
  expect tab.texts(css(".place-card button")).count(words => words.starts_with("Take up")) == 3
  expect_the_button_in_view(tab)

  tab_to(tab, send)
  tab.press("enter")
  expect tab.is_disabled("Carts sent")
  expect saved_game(tab).carts().all(cart => cart.round == [Place.highcrown])
  expect_the_button_in_view(tab)
  tab.press("escape")
  expect tab.count(css(".place-card")) == 0
}

fn tab_to(tab: BrowserTab, target: Str) {
  for _ in 0..30 {
    tab.press("tab")
    if tab.is_focused(target) { return }
  }

  panic("Tab never reaches it")
}

test "in any window, the button is in view, even on a card that was scrolled for another town" {
  set_time_limit(12m)
  tab = open_saved(at_highcrowns_fair(), has_touch_screen: each(false, true))
  for (width, height) in windows {
    _ = resize(tab, width, height)
    tab.press_in("Eelmarsh", "enter")
    tab.focus("Close")
    tab.press_in("Highcrown", "enter")
    expect_the_button_in_view(tab)
  }
}

test "the tap that opens the host's card doesn't press the button that appears under the finger" {
  set_time_limit(12m)
  tab = open_game(is_paused: true, window: (320, 568), has_touch_screen: true)
  load(tab, with_fair(Kingdom.opening(1), :announced(:silkmere), 25))
  pixel = pixel_of(tab, Place.silkmere.at() - shading.vec2(0, 8))
  Pointer.finger.stroke(tab, [pixel])
  wait(500ms)

  expect patches(tab, css(".send-carts button"))[0].has(pixel, 0.5)
  expect tab.is_visible(send) and saved_game(tab).carts_sent_to is none
  tab.tap(send)
  expect tab.is_disabled("Carts sent") and saved_game(tab).carts_sent_to == :silkmere
}
