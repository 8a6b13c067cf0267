// Which place the pointer is on. A sign's size follows its words and the window, and not the map's
// scale, so the signs are measured as they're drawn.
import browser
import shading { Vec2 }
import ../realm/places { Place, place_at }

type Hit = miss | corner | face

// `at` is where the pointer is on the map. Signs are drawn over the squares, and each over those
// before it. A sign's rounded corner only counts where it has nothing else behind it.
pub fn place_under(event: PointerEvent, at: Vec2) -> Place? {
  Place.all.last_where(place => hit_on_sign(place, event) == :face)
    else place_on_the_ground(at)
    else Place.all.last_where(place => hit_on_sign(place, event) == :corner)
}

// A place's ground ends where its sign hangs, or a zoom would spread it over open land.
fn place_on_the_ground(at: Vec2) -> Place? {
  place = try place_at(at)
  if at.y < place.sign_at().y { place } else { none }
}

fn hit_on_sign(place: Place, event: PointerEvent) -> Hit {
  sign = document.get_element_by_id("sign-{place.name}") else return :miss
  box = sign.get_bounding_client_rect()
  across = min(event.client_x - box.left, box.right - event.client_x)
  down = min(event.client_y - box.top, box.bottom - event.client_y)
  if min(across, down) < 0 { return :miss }

  rounding = window.get_computed_style(sign).get_property_value("border-top-left-radius")
  radius = rounding.strip_suffix("px")?.to_float() else panic("a sign's corners are in pixels")
  if max(radius - across, 0).hypot(max(radius - down, 0)) <= radius { :face } else { :corner }
}
