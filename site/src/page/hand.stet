// What the player's pointer does on the map. A drag from a place draws, and any other drag pans.
import shading { srgb, white }
import extra/gestures { Motion, Pointers }
import ../art/marks { Dot }
import ../realm/path
import ../realm/places { Place, place_at }
import ./game
import ./lens { Lens }
import ./sketch { Sketch }

pub var viewport: Lens? = none
pub var drawing: Sketch? = none
var hovered: Place? = none
var pointers = Pointers.new()

// The length of what's being drawn, once the pointer has moved.
pub live leagues_drawn = path.length(@drawing?.line() else []).round().to_int_clamped()

pub fn fit(width: F64, height: F64) {
  var fitted = @viewport else Lens(width, height)
  fitted.resize(width, height)
  @viewport = fitted
}

pub fn pan(motion: Motion) {
  if edit @viewport is some(shown) { shown.follow(motion) }
}

pub fn press(event: PointerEvent) {
  at = @viewport?.to_map(event.x, event.y) else return
  @pointers.press(event)

  // A second finger turns a drawing into a pinch.
  start = if @pointers.count() == 1 { place_at(at) } else { none }
  @drawing = start.map(from => Sketch { from })
}

pub fn move(event: PointerEvent) {
  at = @viewport?.to_map(event.x, event.y) else return
  @hovered = place_at(at)
  motion = @pointers.move(event) else return
  if edit @drawing is some(line) { line.points.push(at) } else { pan(motion) }
}

pub fn lift(event: PointerEvent) {
  @pointers.lift(event)
  drawn = @drawing.take() else return
  if drawn.road() is some(road) { game.build_road(road) }
}

pub fn cancel(event: PointerEvent) {
  @pointers.cancel(event)
  @drawing = none
}

pub fn leave() { @hovered = none }

pub fn dots() -> List<Dot> {
  var shown = List<Dot>()
  if @hovered is some(place) { shown += marks.ring(place, white) }
  if @drawing is some(drawn) {
    shown += marks.line(
      drawn.line(),
      if @leagues_drawn > game.realm.paving_left() { srgb(0xff4040) } else { white },
    )
  }

  shown
}
