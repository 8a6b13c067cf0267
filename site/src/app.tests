// The page as a whole. The files beside this one each test a part of it.
import shading { vec2 }
import test_tabs { BrowserTab, becomes_true, css, open_tab, wait }
import ./pictures { color_on, is_green, look }
import ./playing { drag, load, messages, open_game, open_on_a_desktop, saved_game, tap }
import ./realm/kingdom { Kingdom }
import ./realm/places
import ./realm/setups { played_until, with_verdicts }
import ./realm/verdicts { Verdicts }

// `playing.open_game` says why these tests set a time limit.
with test_tabs

test "a browser with no GPU is told so" {
  expect open_tab("/").is_visible("This page needs a browser with WebGPU.")
}

test "the first minute goes as README.md shows" {
  set_time_limit(12m)
  tab = open_on_a_desktop()
  expect tab.texts(css(".sign", showing: "Silkmere")) == ["Silkmere 9 waiting"]
  drag(tab, [:hoard, :silkmere])
  expect tab.is_visible("22 leagues of paving")

  tab.click("Azure cart")
  tap(tab, :silkmere)
  tab.click("Done")
  expect tab.texts(css(".azure small")) == ["To Silkmere"]

  tab.click("Play")
  expect becomes_true(9s, () => tab.texts(css(".azure small")) == ["Changing coins"])
  wait(1s)
  expect tab.texts(css(".sign", showing: "Silkmere")) == ["Silkmere"]

  expect becomes_true(45s, () => tab.has_text(css(".bulletin"), "fair opens"))
  host = places.towns.first_where(town => tab.has_text(css(".bulletin"), town.title))
    else panic("it names no town")
  tap(tab, host)
  tab.click("Send every cart to the fair")
  expect tab.is_disabled("Carts sent")
  expect 50 <= saved_game(tab).time - Kingdom.opening(1).time < 51
}

test "roads use up paving, trade earns a rank, and a pause stops it" {
  set_time_limit(12m)
  tab = open_game()
  expect tab.is_visible("78 leagues of paving") and tab.is_visible("Pennycounter")
  drag(tab, [:hoard, :silkmere])
  expect tab.is_visible("22 leagues of paving")
  expect tab.has_text(css(".advice"), "No cart calls at Silkmere")

  tab.click("Fast")
  expect becomes_true(60s, () => tab.is_visible("Moneychanger"))
  expect tab.is_visible("132 leagues of paving") and tab.is_visible("Violet cart")

  tab.click("Pause")
  standing = tab.texts(css(".standing"))
  wait(5s)
  expect tab.texts(css(".standing")) == standing
}

test "the game waits while the GPU is away, and is drawn again once it's back" {
  set_time_limit(12m)
  tab = open_game()
  drag(tab, [:hoard, :silkmere])
  tab.lose_gpu(missing_for: 10s)
  wait(1s)
  standing = tab.texts(css(".standing"))
  wait(8s)
  expect tab.texts(css(".standing")) == standing and tab.count(css(".alert")) == 1

  wait(10s)
  look(tab)
  expect tab.texts(css(".standing")) != standing and tab.count(css(".alert")) == 0
  expect tab.is_visible("22 leagues of paving") and is_green(color_on(tab, vec2(86, 48)))
}

test "a road that's refused says why, and takes no paving" {
  set_time_limit(12m)
  tab = open_on_a_desktop()
  drag(tab, [:highcrown, :hoard])
  expect messages(tab) == ["Those two already have a road."]
  tap(tab, :hoard)
  tab.click("Build a road")
  tab.click("Saltmarket, 89 leagues")
  expect messages(tab).has("That road needs 11 more leagues of paving.")
  expect tab.is_visible("78 leagues of paving")
}

// Plays the last few sales that bring a new game to this renown.
fn earn(tab: BrowserTab, renown: Int) {
  nearly = played_until(Kingdom.opening(1), now => now.chronicle.renown >= renown - 5)
  load(tab, with_verdicts(nearly, Verdicts()))
  expect messages(tab).is_empty() and tab.count(css(".masthead progress")) == 1
  tab.click("Fast")
  expect becomes_true(20s, () => not messages(tab).is_empty())
}

test "a new rank says what it brings, and the last one has no renown bar" {
  set_time_limit(12m)
  tab = open_on_a_desktop()
  earn(tab, 200)
  expect messages(tab)
    == ["You are now Moneychanger, with 110 more leagues of paving and another cart."]
  earn(tab, 4000)
  expect messages(tab) == ["You are now Dragon's Chancellor, with 300 more leagues of paving."]
  expect tab.count(css(".order:not(.dragon)")) == 5 and tab.count(css(".masthead progress")) == 0
}
