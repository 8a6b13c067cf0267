import json
import shading { vec2 }
import test_tabs { BrowserTab, becomes_true, css, open_tab, wait }
import ./page/keeper
import ./playing {
  Pointer, drag, open_game, open_saved, pixel_of, reload, save_in, saved_game,
  take_up_the_hoards_road, tap,
}
import ./realm/kingdom { Kingdom }
import ./realm/places { Place }
import ./realm/roads { Road }
import ./realm/save
import ./realm/setups { master_of_the_mint, played_until }

// `playing.open_game` says why these tests set a time limit.
with test_tabs

const brought_back = "Your saved game was brought back, and is paused."

// All that the page says of the kingdom, with every place's card.
fn readings(tab: BrowserTab) -> List<Text> {
  var read = tab.texts(css(".standing, .paving, .order, .sign"))
  for place in Place.all {
    tab.press_in(place.title, "enter")
    read += tab.texts(css(".place-card"))
  }

  tab.press("escape")
  read
}

// Gives one order of each kind, and pauses while the dragon is in the air.
fn play_a_little() -> BrowserTab {
  tab = open_game()
  by_a_bend = [Place.hoard.at(), vec2(78, 44), Place.silkmere.at()]
  Pointer.mouse.stroke(tab, by_a_bend.map(at => pixel_of(tab, at)))
  tab.click("Azure cart")
  tap(tab, :silkmere)
  tab.click("Wake the dragon")
  tap(tab, :silkmere)
  wait(3s)
  tab.click("Pause")
  expect tab.is_visible("Flying to Silkmere")
  tab
}

// Returns the save that two more minutes of the game come to.
fn play_on(tab: BrowserTab) -> Text {
  tab.click("Fast")
  wait(40s)
  tab.click("Pause")
  save_in(tab)
}

test "an hour later, a game comes back as it was, and plays on as one that was never closed" {
  set_time_limit(12m)
  twin = play_a_little()
  never_closed = play_on(twin)
  twin.store(:local, keeper.key, none)
  twin.close()

  first = play_a_little()
  before = readings(first)
  expect not first.is_visible(brought_back)
  first.close()
  wait(1h)

  tab = open_game()
  expect tab.is_visible(brought_back) and tab.attribute("Pause", "aria-pressed") == "true"
  expect readings(tab) == before
  realm = saved_game(tab)
  expect realm.roads.all[4].points.any(point => (point - vec2(78, 44)).length() < 4)
  expect List.filled_by(5, coin => realm.market.ledger.purses.sum(purse => purse[coin]))
    == [1000, 900, 660, 480, 400]

  expect play_on(tab) == never_closed and not tab.is_visible(brought_back)
  expect saved_game(tab).time - realm.time > 119.9
}

test "each order is saved at once, and so is a pause" {
  set_time_limit(12m)
  tab = open_game()
  tab.click("Pause")
  expect saved_game(tab).time > Kingdom.opening(1).time

  drag(tab, [:hoard, :silkmere])
  expect saved_game(tab).paving_left() == 22
  take_up_the_hoards_road(tab)
  expect saved_game(tab).paving_left() == 62

  tab.click("Crimson cart")
  tap(tab, :eelmarsh)
  expect saved_game(tab).carts()[0].round == [Place.highcrown, :eelmarsh]
  drag(tab, [:hoard, :silkmere])
  expect saved_game(tab).carts()[0].round == [Place.silkmere]

  tab.click("Wake the dragon")
  tap(tab, :ewesdale)
  expect saved_game(tab).dragon.doing == :flying_to(:ewesdale)
}

test "five real seconds of play never pass without a save" {
  set_time_limit(12m)
  tab = open_game()
  wait(4500ms)
  for speed in ["Play", "Fast"] {
    tab.click(speed)
    for _ in 0..4 {
      before = saved_game(tab).time
      wait(5s)
      expect saved_game(tab).time > before
    }
  }
}

// The opening, with a road that a Pennycounter hasn't the paving for.
fn overpaved() -> Text {
  opening = Kingdom.opening(1)
  var network = copy opening.roads
  network.build(Road(:hoard, :saltmarket), 999)
  save.write(opening).replace(json.encode(opening.roads), json.encode(network))
}

test "a save that's cut off, has an extra penny or has too much road gives a new game" {
  whole = save.write(Kingdom.opening(1))
  tab = open_tab("/")
  expect tab.count(css(".toast")) == 0 and not tab.is_visible(brought_back)
  for text in [whole.first_bytes(whole.size / 2), whole.replace("[[260,", "[[261,"), overpaved()] {
    tab.store(:local, keeper.key, text)
    tab.reload()
    expect tab.has_text(css(".toast"), "Your saved game couldn’t be used, so this is a new one.")
    expect tab.is_visible("78 leagues of paving") and not tab.is_visible(brought_back)
    expect tab.attribute("Play", "aria-pressed") == "true"
  }

  tab.store(:local, keeper.key, whole)
  tab.reload()
  expect tab.count(css(".toast")) == 0 and tab.is_visible(brought_back)
}

test "if the browser won't save, play goes on with one warning, and is saved once it can be" {
  set_time_limit(12m)
  tab = open_game()
  tab.set_storage_full(true)
  wait(30s)
  take_up_the_hoards_road(tab)
  wait(30s)
  warnings = tab.texts(css(".toast[data-kind=warning]"))
  expect warnings.size == 1 and warnings[0].contains("won’t save your game")
  expect tab.is_visible("Moneychanger") and tab.is_visible("228 leagues of paving")
  expect tab.stored(:local, keeper.key) is none

  tab.set_storage_full(false)
  wait(5s)
  expect saved_game(tab).paving_left() == 228
}

test "a tab whose game hasn't changed doesn't save over another's" {
  set_time_limit(12m)
  first = open_game(is_paused: true)
  second = open_game()
  expect second.is_visible(brought_back)
  take_up_the_hoards_road(second)
  wait(1m)

  // Neither a second pause nor an order that's refused changes anything.
  first.click("Pause")
  drag(first, [:hoard, :highcrown])
  expect first.is_visible("78 leagues of paving") and first.count(css(".toast")) == 1
  second.close()
  first.close()
  expect open_tab("/").is_visible("118 leagues of paving")
}

test "two tabs that are both playing keep their own games, and the last to save wins" {
  set_time_limit(12m)
  (first, second) = (open_game(), open_game())
  take_up_the_hoards_road(second)
  wait(10s)
  expect first.is_visible("78 leagues of paving") and second.is_visible("118 leagues of paving")

  wait(250ms)
  first.click("Pause")
  expect saved_game(first).paving_left() == 78
  second.click("Pause")
  expect saved_game(first).paving_left() == 118
}

fn start_again(tab: BrowserTab) {
  tab.click("New game")
  tab.click("Start again")
}

test "a new game asks first, and then replaces the game and its save" {
  set_time_limit(12m)
  tab = open_game(is_paused: true)
  take_up_the_hoards_road(tab)
  tab.reload()
  expect tab.is_visible("118 leagues of paving")

  (shown, saved) = (tab.texts(css(".masthead, .advice, .dock")), save_in(tab))
  tab.click("New game")
  tab.click("Keep this game")
  expect tab.texts(css(".masthead, .advice, .dock")) == shown and save_in(tab) == saved

  start_again(tab)
  expect tab.is_visible("78 leagues of paving") and not tab.is_visible(brought_back)
  expect tab.attribute("Play", "aria-pressed") == "true"
  expect save_in(tab) == save.write(Kingdom.opening(1))
  tab.reload()
  expect tab.is_visible("78 leagues of paving") and tab.is_visible(brought_back)
}

test "a new game replaces another tab's save, even if this tab's game had only just begun" {
  (first, second) = (open_tab("/"), open_tab("/"))
  start_again(first)
  second.store(:local, keeper.key, overpaved())
  start_again(first)
  expect save_in(first) == save.write(Kingdom.opening(1))
}

test "a new game puts down a cart that it hasn't earned" {
  set_time_limit(12m)
  tab = open_saved(master_of_the_mint())
  expect tab.is_visible("Master of the Mint") and tab.count(css(".toast")) == 0
  tab.click("Rose cart")
  start_again(tab)
  wait(5s)
  expect tab.is_visible("Pennycounter") and not tab.is_visible("0 of 200 renown")
  expect tab.count(css(".order")) == 3 and not tab.is_visible("Done")
}

// Plays until Applegarth's verdict, and returns the save, which is made at once.
fn play_to_the_verdict(tab: BrowserTab) -> Text {
  tab.click("Fast")
  expect becomes_true(20s, () => tab.is_visible("A charter for Applegarth!"))
  expect saved_game(tab).court.verdicts.has_charter(:applegarth)
  save_in(tab)
}

test "a reload in mid-fair keeps the counts, and a charter that's forged from them is refused" {
  set_time_limit(12m)
  realm = played_until(Kingdom.opening(1), now => (now.court.hearing?.counts().served else 0) >= 20)
  tab = open_saved(realm)
  tab.click("Fast")
  wait(2s)
  tab.click("Pause")
  shown = tab.texts(css(".bulletin"))
  expect shown[0].contains("Applegarth’s fair closes") and not shown[0].contains("served: 20 ")
  reload(tab)
  expect tab.texts(css(".bulletin")) == shown

  whole = play_to_the_verdict(tab)
  served = saved_game(tab).court.verdicts.all[0].counts.served
  tab.click("Pause")
  tab.store(:local, keeper.key, whole.replace(`"served":` + "{served},", `"served":24,`))
  tab.reload()
  expect tab.has_text(css(".toast"), "couldn’t be used")
  expect tab.texts(css(".score b")) == ["0/7", "0/3"]
}
