// The roads between places, and the ways that they make.
import json { Json }
import shading { Vec2 }
import ./path
import ./places { Place }

pub data Road { from: Place, to: Place, points: List<Vec2>, leagues: Size }

// A road that follows the sketch, or finds its own way if that's empty.
pub fn Road.new(from: Place, to: Place, sketch: [Vec2] = []) -> Road {
  line = if sketch.is_empty() { path.meander(from.at(), to.at()) } else { sketch.list() }
  points = path.smoothed(from.at(), line, to.at())
  Road { from, to, points, leagues: leagues_along(points) }
}

fn leagues_along(points: [Vec2]) -> Int { path.length(points).round().to_int_clamped() }

// It runs from one place to the other through open country, and costs the length of its line.
pub fn Road.is_sound(self) -> Bool {
  @points.first() == @from.at()
    and @points.last() == @to.at()
    and @leagues == leagues_along(@points)
    and @way_from(@from).size >= 2
}

pub fn Road.other_end(self, place: Place) -> Place? {
  if place == @from { @to } else if place == @to { @from } else { none }
}

// The part of the road that's outside both squares, as it's walked from this end.
pub fn Road.way_from(self, start: Place) -> List<Vec2> {
  way = @points.filter(point => @from.reach(point) > 0.9 and @to.reach(point) > 0.9)
  if start == @from { way } else { way.reversed() }
}

pub type Refusal = same_place | already_joined | too_long(leagues_short: Int)

pub type Roads { pub readonly all: List<Road> = [] }
  // Every road leads somewhere else, and no two join the same places.
  claim every road in @all { road.from != road.to }
  // allow(slow-guard): eight places have at most 28 roads, so a longer list soon fails.
  claim every later in 0..@all.size {
    every earlier in 0..later { not joins(@all[earlier], @all[later].from, @all[later].to) }
  }

pub Roads is Json

spec fn joins(road: Road, a: Place, b: Place) -> Bool {
  (road.from == a and road.to == b) or (road.from == b and road.to == a)
}

// The claims add up the roads for themselves, so that a slip in `leagues` can't hide in both
// places.
pub spec fn Roads.paved(self) -> Int { @all.sum(road => Int(road.leagues)) }

// The road leads somewhere else, its places have none between them, and there's paving for it.
pub spec fn Roads.has_room_for(self, road: Road, paving: Int) -> Bool {
  road.from != road.to
    and @paved() + road.leagues <= paving
    and every other in @all { not joins(other, road.from, road.to) }
}

pub fn Roads.new() -> Roads { Roads {} }

pub fn Roads.leagues(self) -> Int {
  claim result == @paved()

  @all.sum(road => Int(road.leagues))
}

pub fn Roads.between(self, a: Place, b: Place) -> read Road? {
  @all.first_where(road => road.other_end(a) == b)
}

pub fn Roads.neighbors(self, place: Place) -> List<Place> {
  @all.filter_map(road => road.other_end(place))
}

pub fn Roads.passes_near(self, at: Vec2, distance: F32) -> Bool {
  @all.any(road => road.points.any(point => (point - at).length() < distance))
}

// `paving` is the most leagues that all the roads together may have.
pub fn Roads.build(edit self, road: Road, paving: Int) {
  claim succeeds == (old self).has_room_for(road, paving)
  claim if fails { identical(self, old self) } else { identical(@all, old @all + [road]) }

  if road.from == road.to { fail Refusal.same_place }
  if @between(road.from, road.to) is not none { fail Refusal.already_joined }
  short = @leagues() + road.leagues - paving
  if short > 0 { fail Refusal.too_long(short) }
  @all.push(road)
}

pub fn Roads.remove(edit self, a: Place, b: Place) {
  claim identical(@all, (old @all).filter(road => not joins(road, a, b)))
  claim @paved() <= (old self).paved()

  @all.retain(road => road.other_end(a) != b)
}

// The first place on the shortest way to `goal`. It's none if there's no way, or no need to move.
pub fn Roads.next_toward(self, start: Place, goal: Place) -> Place? {
  var leagues_to_goal = Map<Place, Int>(), next = Map<Place, Place>()
  leagues_to_goal[goal] = 0

  // No shortest way has as many roads as there are places, so this many passes find them all.
  for _ in Place.all {
    for road in @all {
      for (far, near) in [(road.from, road.to), (road.to, road.from)] {
        through = (leagues_to_goal.get(near) else continue) + road.leagues
        if leagues_to_goal.get(far) is some(known) and known <= through { continue }
        leagues_to_goal[far] = through
        next[far] = near
      }
    }
  }

  next.get(start)
}

pub fn Roads.connects(self, a: Place, b: Place) -> Bool { a == b or @next_toward(a, b) is not none }
