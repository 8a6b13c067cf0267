// The top bar.
import test_tabs { BoundingBox, BrowserTab, css }
import ./playing { expect_readable, load, resize, windows }
import ./realm/chronicle { Rank }
import ./realm/kingdom { Kingdom }
import ./realm/setups { played_until, with_verdicts }
import ./realm/verdicts { Verdicts }

with test_tabs

// A game at each rank, with as many digits of renown as that has.
fn at_each_rank() -> List<Kingdom> {
  var realm = Kingdom.opening(1), games = List<Kingdom>()
  for rank in Rank.all {
    renown = [100, 200, 1000, 2000, 4000][Int(rank)]
    realm = played_until(realm, now => now.chronicle.renown >= renown)
    expect realm.chronicle.rank() == rank
    games.push(with_verdicts(realm, Verdicts()))
  }

  games
}

fn expect_the_bar_to_fit(tab: BrowserTab, rank: Rank, window: BoundingBox) {
  expect_readable(tab, ".masthead", window)
  parts = tab.bounding_boxes(css(".standing > *, .paving, .masthead button"))
  expect parts.size == if rank.next() is none { 7 } else { 8 }
  for k, part in parts {
    expect (rank, window, k, parts.count(other => other.overlaps(part))) == (rank, window, k, 1)
  }

  expect (rank, window, tab.bounding_box(css(".map")).height * 2 >= window.height)
    == (rank, window, true)
}

test "in any window and at each rank, the whole bar can be read and the map has half the height" {
  set_time_limit(12m)  // It plays up to the last rank, and lays out a hundred windows.

  // The bar needs no GPU, and a window is much quicker to resize without one.
  tab = test_tabs.open_blank_tab()
  if each(false, true) { tab.add_touch_screen() }
  tab.visit("/")
  for realm in at_each_rank() {
    load(tab, realm)
    for (width, height) in windows {
      expect_the_bar_to_fit(tab, realm.chronicle.rank(), resize(tab, width, height))
    }
  }
}
