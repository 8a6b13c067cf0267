// Which place the pointer is on. A sign's size follows its words and the window, and not the map's
// scale, so the signs are measured as they're drawn.
import browser
import shading { Vec2 }
import ../realm/places { Place, place_pointed_at }

type Hit = miss | corner | face

// Each sign is given this id, so that it can be found and measured.
pub fn sign_id(place: Place) -> HtmlName { "sign-{place.name}" }

// `at` is where the pointer is on the map. Signs are drawn over the squares, and each over those
// before it. A sign's rounded corner only counts where it has nothing else behind it.
pub fn place_under(event: PointerEvent, at: Vec2) -> Place? {
  Place.all.last_where(place => hit_on_sign(place, event) == :face)
    else place_pointed_at(at)
    else Place.all.last_where(place => hit_on_sign(place, event) == :corner)
}

fn hit_on_sign(place: Place, event: PointerEvent) -> Hit {
  sign = document.get_element_by_id(sign_id(place)) else return :miss
  box = sign.get_bounding_client_rect()
  across = min(event.client_x - box.left, box.right - event.client_x)
  down = min(event.client_y - box.top, box.bottom - event.client_y)
  if min(across, down) < 0 { return :miss }

  rounding = window.get_computed_style(sign).get_property_value("border-top-left-radius")
  radius = rounding.strip_suffix("px")?.to_float() else panic("a sign's corners are in pixels")
  if max(radius - across, 0).hypot(max(radius - down, 0)) <= radius { :face } else { :corner }
}
