import random
import shading
import test_tabs { BrowserTab, becomes_true, css, role, wait }
import ./page/advice
import ./page/keeper
import ./playing {
  Pointer, expect_readable, is_inside, load, open_game, open_on_a_desktop, open_saved, pixel_of,
  reload, resize, save_in, saved_game, windows,
}
import ./realm/kingdom { Kingdom }
import ./realm/places { Place }
import ./realm/roads { Road }
import ./realm/save
import ./realm/setups { master_of_the_mint, played_until, verdicts_of, with_verdicts }
import ./realm/verdicts { Counts }

// `playing.open_game` says why these tests set a time limit.
with test_tabs

const won = "Seven charters: you have won!"
const lost = "Three rebukes: you have lost"

fn rows(tab: BrowserTab) -> List<Text> {
  tab.texts(css(".ending td")).chunks(4).map(cells => cells.join(" | "))
}

// A new game in which every road was taken up at once, two seconds before its third fair closes.
// It comes with that game's three hosts.
fn without_roads() -> (Kingdom, List<Place>) {
  var realm = Kingdom.opening(1), hosts = List<Place>()
  start = realm.time
  for road in copy realm.roads.all { realm.remove_road(road.from, road.to) }
  for due in [50, 170, 290] {
    realm = played_until(realm, now => now.market.fair.stage == :quiet)
    realm = played_until(realm, now => now.market.fair.stage != :quiet)
    :announced(host) = realm.market.fair.stage else panic("it wasn't announced")
    expect (realm.time - start - F64(due)).abs() < 1
    expect advice.of(realm).starts_with("Build {host.title} a road")
    hosts.push(host)
  }

  (played_until(realm, now => now.time - start >= 358), hosts)
}

fn play_to_the_end(tab: BrowserTab) {
  expect becomes_true(34s, () => tab.count(css(".ending")) == 1)
}

test "a game with no roads is lost at its third fair, and says so until it's answered" {
  set_time_limit(12m)
  (realm, hosts) = without_roads()
  tab = open_saved(realm)
  tab.click("Fast")
  play_to_the_end(tab)
  ended = saved_game(tab)
  expect 360 <= ended.time - Kingdom.opening(1).time <= 392
  listed = List.filled_by(3, k => {
    waiting = ended.court.verdicts.all[k].counts.kept_waiting
    "{hosts[k].title} | 0 | {waiting} | Rebuke: too few visitors{if waiting > 12 { " and too many waiting" } else { "" }}"
  })

  for _ in 0..2 {
    for key in ["enter", "escape", "escape", "escape"] { tab.press(key) }
    wait(5s)
    expect tab.is_visible(lost) and rows(tab) == listed
    expect tab.attribute("Pause", "aria-pressed") == "true" and saved_game(tab).time == ended.time
    reload(tab)
  }

  tab.click("Play on")
  expect tab.attribute("Play", "aria-pressed") == "true" and not tab.is_visible(lost)
  reload(tab)
  expect tab.count(css(".ending")) == 0
}

test "after Play on, fairs need a road and aren't judged, and the result stands" {
  set_time_limit(12m)
  var realm = played_until(without_roads().0, now => now.court.verdicts.ending() is not none)
  realm.play_on()
  ended = copy realm.court
  for _ in 0..200 * 10 {
    _ = realm.step(0.1)
    expect realm.market.fair.stage == :quiet
  }

  realm.build_road(Road(:hoard, :silkmere))
  realm = played_until(realm, now => now.market.fair.stage != :quiet)
  expect advice.of(realm).starts_with("Silkmere is getting ready for a fair")
  realm = played_until(realm, now => now.market.fair.stage == :open(:silkmere))
  tab = open_saved(realm)
  expect tab.count(css(".ending")) == 0
  expect tab.texts(css(".score > *, .tidings > *"))
    == ["Charters 0/7", "Rebukes 3/3", "You have lost the game, and fairs are no longer judged."]
  for _ in 0..200 * 10 {
    _ = realm.step(0.1)
    expect realm.court == ended
  }
}

test "a won game says so, and New game starts again, without the cart that was in hand" {
  set_time_limit(12m)
  tab = open_saved(with_verdicts(master_of_the_mint(), verdicts_of(places.towns, rebukes: 1)))
  expect tab.is_visible(won) and not tab.is_visible(lost)
  expect rows(tab)
    == ["Barleywick | 24 | 188 | Rebuke: too few visitors and too many waiting"]
      + places.towns.map(town => "{town.title} | 188 | 0 | Charter")

  nearly_lost = with_verdicts(
    master_of_the_mint(),
    verdicts_of([:highcrown, :silkmere, :applegarth, :eelmarsh], rebukes: 2),
  )
  load(
    tab,
    played_until(
      nearly_lost,
      now => now.market.fair.stage is :open(_) and now.market.fair.seconds < 1,
    ),
  )
  tab.click("Rose cart")
  tab.click("Fast")
  play_to_the_end(tab)
  tab.click(css(".ending button", text: "New game"))
  expect save_in(tab) == save.write(Kingdom.opening(1))
  wait(1s)
  expect tab.count(css(".ending")) == 0 and not tab.is_visible("Done")
  expect tab.attribute("Play", "aria-pressed") == "true"
  expect tab.texts(css(".score > *")) == ["Charters 0/7", "Rebukes 0/3"]
}

test "an ending that interrupts a drag leaves the map fit to draw on" {
  set_time_limit(12m)
  tab = open_saved(without_roads().0)
  tab.click("Fast")
  (hoard, silkmere) = (pixel_of(tab, Place.hoard.at()), pixel_of(tab, Place.silkmere.at()))
  Pointer.finger.hold(tab, [hoard, hoard + shading.vec2(-100, 100)])
  play_to_the_end(tab)
  Pointer.finger.let_go(tab)
  tab.click("Play on")
  expect not tab.has_text(css(".advice"), "This road takes")

  Pointer.second_finger.stroke(tab, [hoard, silkmere])
  expect saved_game(tab).roads.neighbors(:hoard) == [Place.silkmere]
}

test "in any window, the longest ending can be read" {
  set_time_limit(12m)
  var given = verdicts_of(places.towns[..6], rebukes: 2)
  given.judge(:ewesdale, Counts { served: 54, kept_waiting: 1 })
  tab = open_saved(with_verdicts(Kingdom.opening(1), given), has_touch_screen: each(false, true))
  expect rows(tab).size == 9
    and rows(tab)[8] == "Ewesdale | 54 | 1 | Rebuke: too few visitors and too many waiting"
  for (width, height) in windows {
    window = resize(tab, width, height)
    whole = tab.bounding_box(css(".ending"))
    expect is_inside(whole, window)
    expect is_inside(tab.bounding_box(css(".ending h2")), whole)
    for part in ["table", "footer"] { expect_readable(tab, ".ending {part}", whole) }
    expect tab.bounding_boxes(css(".ending td"))
      .all(cell => cell.y + cell.height <= tab.bounding_box("Play on").y)
  }
}

test "the table of fairs has a label and plain headings, and its counts are set to the right" {
  set_time_limit(12m)
  tab = open_on_a_desktop()
  load(tab, with_verdicts(Kingdom.opening(1), verdicts_of([], rebukes: 3)))
  expect tab.name_of(css(".ending table")) == "The fairs that were judged"
  expect tab.texts(role(:columnheader)) == ["Fair", "Visitors served", "Kept waiting", "Verdict"]
  expect tab.count(css(".ending table :is(button, [role=button])")) == 0

  // A cell has 6 pixels of padding.
  counts = tab.bounding_boxes(css(".ending td > *"))
  cells = tab.bounding_boxes(css(".ending td:is(:nth-child(2), :nth-child(3))"))
  expect tab.texts(css(".ending td > *")) == ["24", "188", "24", "188", "24", "188"]
  for k, cell in cells {
    (left, right) = (counts[k].x - cell.x, cell.x + cell.width - counts[k].x - counts[k].width)
    expect left > 12 and (right - 6).abs() < 0.5
  }
}

const new_game = css(".ending button", text: "New game")

// It has two charters and two rebukes, and its fifth fair is about to close and be its last.
fn about_to_be_lost() -> Kingdom {
  realm = with_verdicts(without_roads().0, verdicts_of([:highcrown, :silkmere], rebukes: 2))
  played_until(realm, now => now.market.fair.stage is :open(_) and now.market.fair.seconds < 0.5)
}

type Means = mouse | finger | enter | space

// It goes down on the button, whether or not that's enabled. A key needs the focus to be there.
fn Means.press(self, tab: BrowserTab, button: Str) {
  (box, whole) = (tab.bounding_box(button), tab.bounding_box(css(".ending")))
  (x, y) = (box.x - whole.x + box.width / 2, box.y - whole.y + box.height / 2)
  match self {
    :mouse => {
      tab.point_at(css(".ending"), x, y)
      tab.pointer_down()
    }
    :finger => tab.finger_down(css(".ending"), x, y)
    :enter | :space => {
      if tab.is_enabled(button) { tab.focus(button) }
      tab.key_down(@name)
    }
  }
}

fn Means.let_go(self, tab: BrowserTab, button: Str) {
  match self {
    :mouse => tab.pointer_up()
    :finger => tab.finger_up()
    :enter | :space => {
      if tab.count(css(".ending")) == 1 and tab.is_enabled(button) { tab.focus(button) }
      tab.key_repeat(@name)
      tab.key_up(@name)
    }
  }
}

test "a click just after the ending opens doesn't answer it, and nor does one that's held" {
  set_time_limit(12m)
  tab = open_on_a_desktop()
  load(tab, about_to_be_lost())
  tab.click("Fast")
  play_to_the_end(tab)
  wait(500ms)
  for button in [new_game, "Play on"] {
    Means.mouse.press(tab, button)
    tab.pointer_up()
    expect tab.is_visible(lost)
  }

  reload(tab)
  expect rows(tab).size == 5
  wait(500ms)
  Means.mouse.press(tab, new_game)
  wait(2s)
  tab.pointer_up()
  expect tab.is_visible(lost) and rows(tab).size == 5

  tab.click(new_game)
  expect not tab.is_visible(lost)
  expect save_in(tab) == save.write(Kingdom.opening(1))
}

test "by any means, a press answers the ending only if it began two seconds after that opened" {
  set_time_limit(12m)
  means = each(Means.all)
  tab = open_game(is_paused: true, has_touch_screen: means == :finger)
  var rng = random.new(Int(means))
  for (button, given) in [
    (new_game, verdicts_of([], rebukes: 3)),
    ("Play on", verdicts_of(places.towns)),
  ] {
    ended = save.write(with_verdicts(Kingdom.opening(1), given))
    tab.store(:local, keeper.key, ended)
    reload(tab, waits_for_frames: false)

    // In milliseconds. The last press begins just too early, and ends after the two seconds.
    moments = List.filled_by(4, _ => rng.below(1999)).sorted() + [1999, 2000 + rng.below(200)]
    for k, moment in moments {
      wait(Duration.from_ms(moment - if k == 0 { 0 } else { moments[k - 1] }))
      if k % 2 == 0 { means.press(tab, button) } else { means.let_go(tab, button) }
      expect tab.count(css(".ending")) == 1 and save_in(tab) == ended
      expect tab.count(css(".ending footer :disabled")) == if moment < 2000 { 2 } else { 0 }
    }

    means.press(tab, button)
    means.let_go(tab, button)
    expect tab.count(css(".ending")) == 0 and save_in(tab) != ended
  }
}
