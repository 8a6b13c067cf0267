// Building roads without a pointer.
import test_tabs { BrowserTab, css }
import ./playing { open_game }
import ./realm/kingdom { Kingdom }
import ./realm/places { Place }
import ./realm/roads { Road }

// `playing.open_game` says why these tests set a time limit.
with test_tabs

// Opens a place's card, and its menu of the roads that could be built from there.
fn open_road_menu(tab: BrowserTab, place: Place) {
  tab.press_in(place.title, "enter")
  tab.press_in("Build a road", "enter")
}

test "a road can be built with the keyboard alone" {
  set_time_limit(12m)
  tab = open_game(is_paused: true)
  open_road_menu(tab, :hoard)
  tab.press("enter")
  expect tab.is_visible("22 leagues of paving") and tab.is_visible("Take up the road to Silkmere")
}

test "from each place, the keyboard can ask for every road that isn't there yet, at its cost" {
  set_time_limit(12m)
  tab = open_game(is_paused: true)
  opening = Kingdom.opening(1).roads
  for from in Place.all {
    ends = Place.all.filter(to => to != from and not opening.neighbors(from).has(to))
    for position, to in ends {
      leagues = Road(from, to).leagues
      open_road_menu(tab, from)
      expect tab.count(css("[role=menuitem]")) == ends.size
      expect tab.texts(css("[role=menuitem]"))[position] == "{to.title}, {leagues} leagues"
      for _ in 0..position { tab.press("down") }
      tab.press("enter")
      if leagues <= 78 {
        expect tab.is_visible("{78 - leagues} leagues of paving")
        tab.press_in("Take up the road to {to.title}", "enter")
      }

      expect tab.is_visible("78 leagues of paving")
    }
  }
}
