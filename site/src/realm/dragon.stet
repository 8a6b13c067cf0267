// The dragon, who would rather sleep. Once woken, it flies a great bag of change to any one town,
// with no need of a road, and then has to have a nap.
import json { Json }
import shading { Vec2, vec2 }
import ../money/coins { Purse }
import ./market { Changer, Market }
import ./path { Walker }
import ./places { Place }

pub const load: Purse = [50, 30, 20, 10, 0]

// In leagues a second.
const pace: F32 = 17
const hovering_seconds: F32 = 3
const nap_seconds: F32 = 60

pub type Doing = sleeping | flying_to(Place) | hovering

// `seconds` is how long is left of hovering, or of the nap that it can't be woken from. `aloft`
// runs from 0.0 on the hoard to 1.0 in full flight.
pub type Dragon {
  pub readonly purse: Size,
  pub readonly walker: Walker,
  pub readonly doing: Doing = :sleeping,
  pub readonly seconds: F32 = 0,
  pub readonly aloft: F32 = 0,
}

pub Dragon is Json

pub fn perch(place: Place) -> Vec2 { place.at() + vec2(0, 1) }

pub fn Dragon.new(purse: Size) -> Dragon { Dragon { purse, walker: Walker(perch(:hoard)) } }

pub fn Dragon.is_sound(self) -> Bool {
  is_in_place = match @doing {
    :sleeping => @walker.has_arrived() and @walker.at == perch(:hoard)
    :flying_to(place) => @walker.destination() == perch(place)
    :hovering => @walker.has_arrived() and places.towns.any(town => @walker.at == perch(town))
  }

  longest = if @doing is :sleeping { nap_seconds } else { hovering_seconds }
  is_in_place and @walker.is_sound() and 0 <= @seconds <= longest and 0 <= @aloft <= 1
}

pub fn Dragon.can_wake(self) -> Bool { @doing is :sleeping and @seconds == 0 }

// Returns false if it won't go.
pub fn Dragon.send(edit self, town: Place) -> Bool {
  if town == :hoard or not @can_wake() { return false }
  @fly_to(town)
  true
}

fn Dragon.fly_to(edit self, place: Place) {
  @walker.follow([perch(place)])
  @doing = :flying_to(place)
}

pub fn Dragon.step(edit self, seconds: F32, edit market: Market) {
  claim market.has_not_traded(old market)
  claim market.spares_all_but(old market, @purse)

  // It tops up its bag as it takes off, since the hoard may have had more coins while it slept.
  if @doing is :flying_to(_) and @aloft == 0 { @trade(:hoard, edit market) }

  @aloft = shading.saturate(@aloft + (if @doing is :sleeping { -seconds } else { seconds }))
  @seconds = max(@seconds - seconds, 0)
  @walker.advance(seconds * pace * @aloft)
  match @doing {
    :flying_to(place) if @walker.has_arrived() => {
      @trade(place, edit market)
      @seconds = if place == :hoard { nap_seconds } else { hovering_seconds }
      @doing = if place == :hoard { :sleeping } else { :hovering }
    }
    :hovering if @seconds == 0 => @fly_to(:hoard)
    else => {}
  }
}

fn Dragon.trade(self, place: Place, edit market: Market) {
  market.change_money(Changer { purse: @purse, load, at: @walker.at - vec2(0, 9) }, place)
}
