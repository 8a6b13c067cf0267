// What the player's pointer does on the map. A drag from a place draws, and any other drag pans.
import shading { srgb, vec2, white }
import extra/gestures { Motion, Pointers }
import ../art/marks { Dot }
import ../realm/carts { Cart, Livery }
import ../realm/path
import ../realm/places { Place }
import ../realm/roads { Roads }
import ./aim
import ./game
import ./lens { Lens }
import ./sketch { Sketch, Spot }

const main_button = 0

// What a tap or a drag on a place is for.
pub type Tool = road | round(Livery) | dragon

pub var tool = Tool.road
pub var selected: Place? = none
pub var viewport: Lens? = none
pub var drawing: Sketch? = none
var hovered: Place? = none
var pointers = Pointers.new()

// The length of what's being drawn, once the pointer has moved.
pub live leagues_drawn = path.length(@drawing?.line() else []).round().to_int_clamped()

pub fn toggle(wanted: Tool) {
  (@tool, @selected) = (if @tool == wanted { :road } else { wanted }, none)
}

pub fn put_down() { (@tool, @selected, @drawing) = (:road, none, none) }

pub fn start_over() {
  put_down()  // It may hold a cart that the new game hasn't earned.
  game.start_over()
}

pub fn choose(place: Place) {
  match @tool {
    :road => @selected = place
    :round(livery) => game.toggle_stop(livery, place)
    :dragon => if game.send_dragon(place) { put_down() }
  }
}

pub fn fit(width: F64, height: F64) {
  var fitted = @viewport else Lens(width, height)
  fitted.resize(width, height)
  @viewport = fitted
}

pub fn pan(motion: Motion) {
  if edit @viewport is some(shown) { shown.follow(motion) }
}

fn spot_of(event: PointerEvent) -> Spot? {
  at = try @viewport?.to_map(event.x, event.y)
  Spot { pixel: vec2(F32(event.x), F32(event.y)), at, place: aim.place_under(event, at) }
}

pub fn press(event: PointerEvent) {
  if event.button != main_button { return }
  spot = spot_of(event) else return
  @pointers.press(event)

  // A second finger turns a drawing into a pinch.
  start = if @pointers.count() == 1 { spot.place } else { none }
  @drawing = start.map(from => Sketch { from, first_pixel: spot.pixel })
}

pub fn move(event: PointerEvent) {
  spot = spot_of(event) else return
  @hovered = spot.place
  motion = @pointers.move(event) else return
  if edit @drawing is some(line) { line.spots.push(spot) } else { pan(motion) }
}

pub fn lift(event: PointerEvent) {
  is_tap = @pointers.lift(event)
  if @drawing.take() is some(drawn) {
    if drawn.is_tap() { choose(drawn.from) } else if drawn.meets_another_place() { finish(drawn) }
  } else if is_tap {
    put_down()
  }
}

fn finish(drawn: Sketch) {
  match @tool {
    :road => if drawn.road() is some(road) { game.build_road(road) }
    :round(livery) => {
      game.set_round(livery, drawn.towns())
      put_down()
    }
    :dragon => if drawn.end() is some(town) { choose(town) }
  }
}

pub fn cancel(event: PointerEvent) {
  @pointers.cancel(event)
  @drawing = none
}

pub fn leave() { @hovered = none }

pub fn dots() -> List<Dot> {
  var shown = List<Dot>()
  if @tool is :round(livery) {
    shown = round_dots(game.realm.carts()[Int(livery)], game.realm.roads)
  }

  for ringed in [@hovered, @selected] {
    if ringed is some(place) { shown += marks.ring(place, white) }
  }

  shown + marks.line(@drawing?.line() else [], pen_color())
}

fn pen_color() -> shading.Rgb {
  if @tool is :round(livery) { return srgb(livery.color) }
  if @leagues_drawn > game.realm.paving_left() { srgb(0xff4040) } else { white }
}

// A ring round each stop, and a line along the roads that the cart will take.
fn round_dots(cart: Cart, roads: Roads) -> List<Dot> {
  (calls, color) = (cart.round + [Place.hoard], srgb(cart.livery.color))

  // A lap starts where the last one ended, which is the Hoard unless the cart is cut off.
  var here = calls.last_where(stop => roads.connects(cart.place, stop)) else cart.place
  var shown = List<Dot>()
  for stop in calls {
    shown += marks.ring(stop, color)
    while roads.next_toward(here, stop) is some(next) {
      shown += marks.line(roads.between(here, next)?.way_from(here) else [], color)
      here = next
    }
  }

  shown
}
