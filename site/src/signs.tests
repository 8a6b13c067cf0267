import json
import test_tabs { BoundingBox, BrowserTab, css }
import ./money/coins { crown }
import ./money/ledger { Ledger }
import ./playing { is_inside, load, open_game, pixel_of, resize }
import ./realm/kingdom { Kingdom }
import ./realm/places { Place, square_radii }
import ./realm/save
import ./realm/setups { loaded_from, played_until }

with test_tabs

// One till has every small coin but the dragon's, so nearly everyone has to wait.
fn with_a_queue_in_every_town() -> Kingdom {
  founding = Kingdom(1)
  var purses = copy founding.market.ledger.purses
  for number in 2..founding.carts()[0].purse {
    for coin in 0..crown { purses[1][coin] += replace(edit purses[number][coin], 0) }
  }

  text = save.write(founding)
    .replace(json.encode(founding.market.ledger), json.encode(Ledger(purses[1..])))
  played_until(
    loaded_from(text),
    now => places.towns.all(town => now.market.queueing_in(town) >= 10),
  )
}

// The box round a place's square, in the window.
fn square_of(tab: BrowserTab, place: Place) -> BoundingBox {
  canvas = tab.bounding_box(css("canvas"))
  (left, top) = pixel_of(tab, place.at() - square_radii)
  (right, bottom) = pixel_of(tab, place.at() + square_radii)
  BoundingBox { x: canvas.x + left, y: canvas.y + top, width: right - left, height: bottom - top }
}

test "at 390 by 800, each sign is inside the window, and off the squares and the other signs" {
  set_time_limit(12m)

  // The page may open at this size, or be narrowed to it.
  tab = open_game(
    is_paused: true,
    window: each((390, 800), (1280, 720)),
    has_touch_screen: each(false, true),
  )
  load(tab, with_a_queue_in_every_town())
  _ = resize(tab, 390, 800)
  expect tab.count(css(".sign small")) == 7

  (map, signs) = (tab.bounding_box(css(".map")), tab.bounding_boxes(css(".sign")))
  squares = Place.all.map(place => square_of(tab, place))
  for k, place in Place.all {
    expect (place, is_inside(signs[k], map) and is_inside(squares[k], map)) == (place, true)
    expect (place, squares.count(square => square.overlaps(signs[k]))) == (place, 0)
    expect (place, signs.count(sign => sign.overlaps(signs[k]))) == (place, 1)
  }
}
