import json
import test_tabs { BoundingBox, BrowserTab, css }
import ./money/coins { crown }
import ./money/ledger { Ledger }
import ./playing { is_inside, load, open_game, pixel_of, resize }
import ./realm/kingdom { Kingdom }
import ./realm/places { Place, square_radii }
import ./realm/save
import ./realm/setups { loaded_from, played_until }

// `playing.open_game` says why these tests set a time limit.
with test_tabs

// One till has every small coin but the dragon's, so nearly everyone has to wait.
fn with_a_queue_in_every_town() -> Kingdom {
  founding = Kingdom(1)
  var purses = copy founding.market.ledger.purses
  for number in 2..founding.carts()[0].purse {
    for coin in 0..crown { purses[1][coin] += replace(edit purses[number][coin], 0) }
  }

  text = save.write(founding)
    .replace(json.encode(founding.market.ledger), json.encode(Ledger(purses[1..])))
  played_until(
    loaded_from(text),
    now => places.towns.all(town => now.market.queueing_in(town) >= 10),
  )
}

// It's measured from the window's corner, as the signs' boxes are.
fn box_round_the_square(tab: BrowserTab, place: Place) -> BoundingBox {
  canvas = tab.bounding_box(css("canvas"))
  corner = pixel_of(tab, place.at() - square_radii).to_f64()
  size = pixel_of(tab, place.at() + square_radii).to_f64() - corner
  BoundingBox { x: canvas.x + corner.x, y: canvas.y + corner.y, width: size.x, height: size.y }
}

test "at 390 by 800, each sign is inside the window, and off the squares and the other signs" {
  set_time_limit(12m)

  // The page may open at this size, or be narrowed to it.
  tab = open_game(
    is_paused: true,
    window: each((390, 800), (1280, 720)),
    has_touch_screen: each(false, true),
  )
  load(tab, with_a_queue_in_every_town())
  _ = resize(tab, 390, 800)
  expect tab.count(css(".sign small")) == 7

  (map, signs) = (tab.bounding_box(css(".map")), tab.bounding_boxes(css(".sign")))
  squares = Place.all.map(place => box_round_the_square(tab, place))
  for k, place in Place.all {
    expect (place, is_inside(signs[k], map) and is_inside(squares[k], map)) == (place, true)
    expect (place, squares.count(square => square.overlaps(signs[k]))) == (place, 0)
    expect (place, signs.count(sign => sign.overlaps(signs[k]))) == (place, 1)
  }
}
