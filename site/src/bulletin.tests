import test_tabs { BoundingBox, BrowserTab, css, wait }
import ./playing { expect_readable, load, open_game, open_saved, resize, windows }
import ./realm/kingdom { Kingdom }
import ./realm/setups { master_of_the_mint, played_until, verdicts_of, with_verdicts }
import ./realm/verdicts { Counts }

// `playing.open_game` says why these tests set a time limit.
with test_tabs

fn score(tab: BrowserTab) -> List<Text> { tab.texts(css(".score > *")) }

fn tidings(tab: BrowserTab) -> List<Text> { tab.texts(css(".tidings > *")) }

test "a new game says what the goal is" {
  tab = test_tabs.open_tab("/")
  expect score(tab) == ["Charters 0/7", "Rebukes 0/3"]
  expect tidings(tab)[0].starts_with("Win seven charters before three rebukes.")
}

test "a verdict gives both counts beside the terms that it was given on, and says which it missed" {
  tab = test_tabs.open_tab("/")
  cases: List<(Size, Size, List<Text>)> = [
    (30, 10, ["A charter for Silkmere!", "Visitors served: 30", "Kept waiting: 10"]),
    (29, 0, ["A rebuke for Silkmere", "Too few visitors: 29", "Kept waiting: 0"]),
    (60, 11, ["A rebuke for Silkmere", "Visitors served: 60", "Too many waiting: 11"]),
    (29, 11, ["A rebuke for Silkmere", "Too few visitors: 29", "Too many waiting: 11"]),
  ]

  for k, (served, kept_waiting, said) in cases {
    var given = verdicts_of([:eelmarsh])
    given.judge(:silkmere, Counts { served, kept_waiting })
    load(tab, with_verdicts(Kingdom.opening(1), given))
    expect tidings(tab) == [said[0], "{said[1]} (at least 30)", "{said[2]} (at most 10)"]
    expect score(tab)
      == if k == 0 { ["Charters 2/7", "Rebukes 0/3"] } else { ["Charters 1/7", "Rebukes 1/3"] }
  }
}

// With five carts, four charters and two rebukes, Barleywick's fair is about to be announced.
fn before_barleywicks_fair() -> Kingdom {
  given = verdicts_of([:highcrown, :silkmere, :applegarth, :eelmarsh], rebukes: 2)
  played_until(with_verdicts(master_of_the_mint(), given), now => now.market.fair.seconds < 1)
}

fn in_barleywicks_fair() -> Kingdom {
  played_until(
    before_barleywicks_fair(),
    now => now.market.fair.stage is :open(_) and now.market.fair.seconds < 9.5,
  )
}

test "a fair is followed from its announcement to its verdict, and the map stays still" {
  set_time_limit(12m)
  tab = open_saved(before_barleywicks_fair())
  _ = resize(tab, 390, 800)
  map = tab.bounding_box(css(".map"))
  tab.click("Rose cart")
  tab.click("Fast")
  var headlines = List<Text>()
  for _ in 0..35 * 4 {  // That is 105 seconds of the game, and a verdict takes up to 100.
    headline = tidings(tab)[0].cut_text(" in ").0
    if headlines.last() != headline { headlines.push(headline) }
    expect tab.bounding_box(css(".map")) == map
    wait(250ms)
  }

  expect headlines[..4] == [
    "A charter for Eelmarsh!",
    "Barleywick’s fair opens",
    "Barleywick’s fair closes",
    "Barleywick awaits its verdict",
  ]
  expect headlines.size == 5 and headlines[4].contains(" for Barleywick")
}

test "whichever tool is chosen, the host, the seconds, the counts and the terms can be read" {
  set_time_limit(12m)
  realm = in_barleywicks_fair()
  counts = realm.court.hearing?.counts() else panic("it isn't being judged")
  expect counts.served > counts.kept_waiting
  tab = open_saved(realm)
  for tool in ["Barleywick", "Wake the dragon", "Rose cart"] {
    tab.press_in(tool, "enter")
    for (width, height) in [(1280, 720), (390, 800)] {
      expect_readable(tab, ".bulletin", resize(tab, width, height))
      expect score(tab) == ["Charters 4/7", "Rebukes 2/3"]
      expect tidings(tab) == [
        "Barleywick’s fair closes in 10 s",
        "Visitors served: {counts.served} (at least 45)",
        "Kept waiting: {counts.kept_waiting} (at most 4)",
      ]
    }
  }
}

test "in any window, all that the bulletin and the steward say fits, and the map stays still" {
  set_time_limit(12m)
  tab = open_game(is_paused: true, has_touch_screen: each(false, true))
  maps = windows.map(((width, height)) => {
    expect_readable(tab, ".bulletin", resize(tab, width, height))
    tab.bounding_box(css(".map"))
  })

  in_fair = in_barleywicks_fair()
  for realm in [
    in_fair,
    played_until(in_fair, now => now.market.fair.stage == :quiet),
    with_verdicts(in_fair, verdicts_of([], rebukes: 1)),
    with_verdicts(in_fair, verdicts_of([:saltmarket])),
  ] {
    load(tab, realm)
    tab.click("Crimson cart")
    expect_all_to_fit(tab, maps)
  }

  // The steward only speaks once the game has been played.
  load(tab, in_fair)
  for speed in ["Play", "Pause"] { tab.click(speed) }
  expect tab.has_text(css(".advice"), "Build Barleywick another road")
  expect_all_to_fit(tab, maps)
}

fn expect_all_to_fit(tab: BrowserTab, maps: [BoundingBox]) {
  for k, (width, height) in windows {
    window = resize(tab, width, height)
    for part in [".bulletin", ".advice"] { expect_readable(tab, part, window) }
    expect (window, tab.bounding_box(css(".map"))) == (window, maps[k])
    expect maps[k].height * 2 >= window.height
  }
}
