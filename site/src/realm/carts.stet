// The dragon's coin carts. Each goes from the hoard to the towns on its round, and back again.
import json { Json }
import shading
import ../money/coins { Purse }
import ./market { Changer, Market }
import ./path { Walker }
import ./places { Place }
import ./roads { Roads }

pub const most_stops = 4

// What a cart sets out with, if the hoard and the towns can spare it.
pub const load: Purse = [54, 36, 24, 10, 1]

// In a town, it buys more pennies and bits than that, to bring home to the hoard.
const full_load: Purse = [108, 48, 24, 10, 0]

// In leagues a second.
const pace: F32 = 9
const trading_seconds: F32 = 2.5

// Each cart is known by the color of its pennant.
pub table Livery | title: Str | color: u32 {
  crimson        | "Crimson"  | 0xe0384a
  azure          | "Azure"    | 0x38b0f0
  violet         | "Violet"   | 0xb060f0
  lime           | "Lime"     | 0xa8e038
  rose           | "Rose"     | 0xff8cc6
}

// `place` is where the cart is, or the end of the road that it's on. `called_at` has the stops that
// it has made on this lap, and `owes_the_hoard_a_call` goes by those too. `usual_round` is the
// round that it goes back to after a fair, if it has been sent to one and the player hasn't changed
// its round since.
pub type Cart {
  pub readonly livery: Livery,
  pub readonly purse: Size,
  pub readonly walker: Walker,
  pub readonly round: List<Place> = [],
  pub readonly usual_round: List<Place>? = none,
  pub readonly place: Place = :hoard,
  called_at: List<Place> = [],
  pause: F32 = 0,
}
  // A round has a few towns, and none of them twice.
  claim @round.size <= most_stops and not @round.has(:hoard)
  // allow(slow-guard): the claim above is tested first, and keeps the round short.
  claim every later in 0..@round.size {
    every earlier in 0..later { @round[earlier] != @round[later] }
  }
  claim if @usual_round is some(usual) { is_round(usual) }

pub Cart is Json

// The round that a cart goes back to has to keep the same rules.
spec fn is_round(stops: [Place]) -> Bool {
  stops.size <= most_stops and not stops.has(:hoard) and every later in 0..stops.size {
    every earlier in 0..later { stops[earlier] != stops[later] }
  }
}

pub fn Cart.new(livery: Livery, purse: Size) -> Cart {
  Cart { livery, purse, walker: Walker(livery.parking_spot(:hoard)) }
}

// `sent_to` is the host of the fair that the carts have been sent to, if any.
pub fn Cart.is_sound(self, sent_to: Place?) -> Bool {
  @walker.is_sound()
    and places.place_at(@walker.destination()) == @place
    and 0 <= @pause <= trading_seconds
    and (@pause == 0 or @walker.has_arrived())
    and (@usual_round is not some(usual)
      or (sent_to is some(host) and @round == round_for_fair(host, usual)))
}

pub fn Livery.parking_spot(self, place: Place) -> shading.Vec2 {
  // The first cart parks in the middle, and the others on alternate sides of it.
  side = F32((Int(self) + 1) / 2 * (Int(self) % 2 * 2 - 1))
  place.at() + shading.vec2(side * 5, 5.4 - side.abs() * 0.6)
}

// Adds a town to the end of the round, or takes it off. Returns false if it can't be added.
pub fn Cart.toggle_stop(edit self, town: Place) -> Bool {
  // A round that the player changes is theirs to keep, and a tap that's refused is no change.
  claim if result {
    @round != old @round and @usual_round is none
  } else {
    identical(self, old self)
  }

  if @round.has(town) {
    @round.retain(stop => stop != town)
  } else {
    if town == :hoard or @round.size == most_stops { return false }
    @round.push(town)
  }

  @usual_round = none
  true
}

// Replaces the round with as many of these towns as there's room for, and returns the rest. None
// may be the hoard or be there twice.
pub fn Cart.set_round(edit self, towns: [Place]) -> List<Place> {
  require not towns.has(:hoard)

  // allow(slow-guard): there are only seven towns, so a longer list soon fails.
  require every later in 0..towns.size {
    every earlier in 0..later { towns[earlier] != towns[later] }
  }

  claim @was_given(towns, old self) and @round + result == towns

  room = min(towns.size, most_stops)
  if towns[..room] != @round { (@round, @usual_round) = (towns[..room], none) }
  towns[room..]
}

// The round is the first four of the towns, and is the player's to keep. But the round that it had
// already is no change, so that still goes back after a fair.
pub spec fn Cart.was_given(self, towns: [Place], before: Cart) -> Bool {
  @round == towns[..min(towns.size, 4)]
    and if @round == before.round { identical(self, before) } else { @usual_round is none }
}

// The host comes first, and a full round does without its last town to make room.
fn round_for_fair(host: Place, usual: [Place]) -> List<Place> {
  var stops = [host] + usual.filter(stop => stop != host)
  stops.truncate(most_stops)
  stops
}

pub fn Cart.send_to_fair(edit self, host: Place) {
  require host != :hoard
  claim @was_sent_to(host, old self)

  @usual_round = @round
  @round = round_for_fair(host, @round)

  // The host is next, even if the cart has called there on this lap.
  @called_at.retain(stop => stop != host)
}

// The host leads the round, and hasn't been called at. The round's own towns follow in their order,
// as many as there's room for, and all of them are remembered. The cart itself hasn't moved.
pub spec fn Cart.was_sent_to(self, host: Place, before: Cart) -> Bool {
  others = before.round.filter(stop => stop != host)
  @round == [host] + others[..min(others.size, 3)]
    and not @called_at.has(host)
    and @usual_round == before.round
    and identical(@walker, before.walker)
    and @place == before.place
}

// The round that it will have once the fair has closed, unless the player changes it.
pub spec fn Cart.lasting_round(self) -> [Place] { @usual_round else @round }

pub fn Cart.resume_usual_round(edit self) {
  if @usual_round.take() is some(usual) { @round = usual }
}

// What a cart does once it has stopped and isn't changing coins. A new lap may begin with a call
// that's already been made, and then may have no other to make.
type Move =
  | call_at(Place)
  | start_lap(made: List<Place>, next: Place?)
  | wait_for_a_road
  | stay_home

// Where a cart goes next. `step` makes this move, and `status` tells the player of it.
fn Cart.next_move(self, roads: Roads) -> Move {
  // A lap calls at each stop in reach, in order.
  owed = @round.first_where(stop => not @called_at.has(stop) and roads.connects(@place, stop))
  if owed is some(stop) { return :call_at(stop) }

  // It ends at the hoard, if roads lead there.
  if @place == :hoard and not @owes_the_hoard_a_call() { return :stay_home }
  if not @is_cut_off(roads) { return :call_at(:hoard) }

  // Otherwise the next lap starts at once, with the stops of this one that are still in reach.
  in_reach = @round.filter(stop => @called_at.has(stop) and roads.connects(@place, stop))
  first = in_reach.first() else return :wait_for_a_road

  // A call that it has just made at the first counts for both laps, or it would call there twice.
  if first == @place and @last_called_here() {
    :start_lap([first], in_reach.get(1))
  } else {
    :start_lap([], first)
  }
}

// Where the cart will next change coins, if anywhere.
fn Move.next_call(self) -> Place? {
  match self {
    :call_at(place) => place
    :start_lap(_, next) => next
    :wait_for_a_road | :stay_home => none
  }
}

// A cart that has called at a town has coins to hand in. One that hasn't only parks at the hoard.
fn Cart.owes_the_hoard_a_call(self) -> Bool { not @called_at.is_empty() }

fn Cart.last_called_here(self) -> Bool { @called_at.last() == @place }

// The stops that roads don't lead to from the cart, in the round's order.
pub fn Cart.stops_out_of_reach(self, roads: Roads) -> List<Place> {
  claim result == @round.filter(stop => not roads.has_way(@place, stop))

  @round.filter(stop => not roads.connects(@place, stop))
}

pub fn Cart.is_cut_off(self, roads: Roads) -> Bool {
  claim result == not roads.has_way(@place, :hoard)

  not roads.connects(@place, :hoard)
}

// A cart is `waiting` if it's standing still for lack of a road.
pub type Status = idle | waiting | trading(Place) | bound_for(Place)

pub fn Cart.status(self, roads: Roads) -> Status {
  // It never heads for a place that it can't reach, or waits while it could reach another.
  claim if result is :bound_for(place) { roads.has_way(@place, place) }
  claim if result is :waiting {
    every place in @round + [Place.hoard] { place == @place or not roads.has_way(@place, place) }
  }

  if @pause > 0 { return :trading(@place) }
  next = @next_move(roads).next_call()
  if next is some(place) and place != @place { return :bound_for(place) }
  if not @walker.has_arrived() { return :bound_for(@place) }
  if next == @place { return :trading(@place) }
  if @round.is_empty() and @place == :hoard { :idle } else { :waiting }
}

pub fn Cart.step(edit self, seconds: F32, edit market: Market, roads: Roads) {
  claim market.has_not_traded(old market)
  claim market.spares_all_but(old market, @purse)
  claim @round == old @round and @usual_round == old @usual_round
  claim @called_at == old @called_at or (old self).may_go_on_to(@called_at, roads)

  @walker.advance(seconds * pace)
  @pause = max(@pause - seconds, 0)
  if not @walker.has_arrived() or @pause > 0 { return }

  match @next_move(roads) {
    :call_at(goal) if goal != @place => @drive_toward(goal, edit market, roads)
    :call_at(_) => {
      @trade(edit market)
      if @place == :hoard { @called_at.clear() } else { @called_at.push(@place) }
      @pause = trading_seconds
    }
    :start_lap(made, _) => @called_at = made
    // Its lap is over, but it keeps a call that it made here, so as to still owe the hoard one.
    :wait_for_a_road => @called_at = if @last_called_here() { [@place] } else { [] }
    :stay_home => {}
  }
}

// A lap's next call is at the first stop in reach that it hasn't made, and it only ends when none
// is left. The next lap then owes a call to every stop in reach, unless the cart has just made the
// first.
spec fn Cart.may_go_on_to(self, calls: [Place], roads: Roads) -> Bool {
  owed = @round.first_where(stop => not @called_at.has(stop) and roads.has_way(@place, stop))
  if owed is some(stop) { return stop == @place and calls == @called_at + [stop] }
  calls.is_empty()
    or (calls == [@place]
      and @called_at.last() == @place
      and (@round.first_where(stop => roads.has_way(@place, stop)) else @place) == @place)
}

fn Cart.trade(self, edit market: Market) {
  wanted = if @place == :hoard { load } else { full_load }
  market.change_money(Changer { purse: @purse, load: wanted, at: @walker.at }, @place)
}

fn Cart.drive_toward(edit self, goal: Place, edit market: Market, roads: Roads) {
  next = roads.next_toward(@place, goal) else panic("a cart only heads for a place in reach")

  // The hoard may have had more coins since the cart last traded there.
  if @place == :hoard { @trade(edit market) }

  road = roads.between(@place, next) else panic("a way is made of roads")
  @walker.follow(road.way_from(@place) + [@livery.parking_spot(next)])
  market.news.push(:carted(@place, next, market.ledger.purses[@purse]))
  @place = next
}
