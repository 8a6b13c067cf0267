// The roads between places, and the ways that they make.
import json { Json }
import shading { Vec2 }
import ./path
import ./places { Place }

pub data Road { from: Place, to: Place, points: List<Vec2>, leagues: Size }

// A road that follows the sketch, or finds its own way if that's empty.
pub fn Road.new(from: Place, to: Place, sketch: [Vec2] = []) -> Road {
  line = if sketch.is_empty() { path.meander(from.at(), to.at()) } else { sketch.list() }
  points = path.smoothed(from.at(), line, to.at())
  Road { from, to, points, leagues: leagues_along(points) }
}

fn leagues_along(points: [Vec2]) -> Int { path.length(points).round().to_int_clamped() }

// It runs from one place to the other through open country, and costs the length of its line.
pub fn Road.is_sound(self) -> Bool {
  @points.first() == @from.at()
    and @points.last() == @to.at()
    and @leagues == leagues_along(@points)
    and @way_from(@from).size >= 2
}

pub fn Road.other_end(self, place: Place) -> Place? {
  if place == @from { @to } else if place == @to { @from } else { none }
}

// The part of the road that's outside both squares, as it's walked from this end.
pub fn Road.way_from(self, start: Place) -> List<Vec2> {
  way = @points.filter(point => @from.reach(point) > 0.9 and @to.reach(point) > 0.9)
  if start == @from { way } else { way.reversed() }
}

pub type Refusal = same_place | already_joined | too_long(leagues_short: Int)

pub type Roads { pub readonly all: List<Road> = [] }
  // Every road leads somewhere else, and no two join the same places.
  claim every road in @all { road.from != road.to }
  // allow(slow-guard): eight places have at most 28 roads, so a longer list soon fails.
  claim every later in 0..@all.size {
    every earlier in 0..later { not joins(@all[earlier], @all[later].from, @all[later].to) }
  }

pub Roads is Json

spec fn joins(road: Road, a: Place, b: Place) -> Bool {
  (road.from == a and road.to == b) or (road.from == b and road.to == a)
}

// The claims add up the roads for themselves, so that a slip in `leagues` can't hide in both
// places.
pub spec fn Roads.paved(self) -> Int { @all.sum(road => Int(road.leagues)) }

// The road leads somewhere else, its places have none between them, and there's paving for it.
pub spec fn Roads.has_room_for(self, road: Road, paving: Int) -> Bool {
  road.from != road.to
    and @paved() + road.leagues <= paving
    and every other in @all { not joins(other, road.from, road.to) }
}

pub fn Roads.new() -> Roads { Roads {} }

pub fn Roads.leagues(self) -> Int {
  claim result == @paved()

  @all.sum(road => Int(road.leagues))
}

pub fn Roads.between(self, a: Place, b: Place) -> read Road? {
  @all.first_where(road => road.other_end(a) == b)
}

pub fn Roads.neighbors(self, place: Place) -> List<Place> {
  @all.filter_map(road => road.other_end(place))
}

pub fn Roads.passes_near(self, at: Vec2, distance: F32) -> Bool {
  @all.any(road => road.points.any(point => (point - at).length() < distance))
}

// `paving` is the most leagues that all the roads together may have.
pub fn Roads.build(edit self, road: Road, paving: Int) {
  claim succeeds == (old self).has_room_for(road, paving)
  claim if fails { identical(self, old self) } else { identical(@all, old @all + [road]) }

  if road.from == road.to { fail Refusal.same_place }
  if @between(road.from, road.to) is not none { fail Refusal.already_joined }
  short = @leagues() + road.leagues - paving
  if short > 0 { fail Refusal.too_long(short) }
  @all.push(road)
}

pub fn Roads.remove(edit self, a: Place, b: Place) {
  claim identical(@all, (old @all).filter(road => not joins(road, a, b)))
  claim @paved() <= (old self).paved()

  @all.retain(road => road.other_end(a) != b)
}

// A proof's count has no limit, unlike an Int.
spec data Hops { count: Int }

// Some way leads from `start` to `goal`, by any number of roads.
pub spec fn Roads.has_way(self, start: Place, goal: Place) -> Bool {
  any hops: Hops { @has_way_within(start, goal, hops.count) }
}

spec fn Roads.has_way_within(self, start: Place, goal: Place, count: Int) -> Bool {
  decreases count

  start == goal
    or (count > 0 and any next: Place {
      (any road in @all { joins(road, start, next) }) and @has_way_within(next, goal, count - 1)
    })
}

// A way can be made one road longer.
proof fn Roads.way_extends(self, number: Int, far: Place, near: Place, goal: Place) {
  require 0 <= number < @all.size and joins(@all[number], far, near) and @has_way(near, goal)
  claim @has_way(far, goal)

  prove every hops: Hops {
    if @has_way_within(near, goal, hops.count) { @has_way(far, goal) }
  } by {
    spec longer = Hops { count: max(hops.count, 0) + 1 }
    prove @has_way_within(far, goal, longer.count)
  }
}

// If no road leads out of the places that have been found, every way to them starts among them.
proof fn Roads.none_is_missed(self, found: Map<Place, Int>, start: Place, goal: Place, count: Int) {
  require found.has(goal) and every road in @all { found.has(road.from) == found.has(road.to) }
  claim if @has_way_within(start, goal, count) { found.has(start) }
  decreases count

  if count > 0 {
    prove every next: Place {
      if @has_way_within(next, goal, count - 1) { found.has(next) }
    } by {
      @none_is_missed(found, next, goal, count - 1)
    }
  }
}

// The first place on the shortest way to `goal`. It's none if there's no way, or no need to move.
pub fn Roads.next_toward(self, start: Place, goal: Place) -> Place? {
  claim (result is none) == (start == goal or not @has_way(start, goal))

  var leagues_to_goal = Map<Place, Int>(), next = Map<Place, Place>(), is_settled = false
  leagues_to_goal[goal] = 0
  while not is_settled {
    invariant @is_true_search(leagues_to_goal, next, goal)
    invariant not is_settled or every road in @all {
      leagues_to_goal.has(road.from) == leagues_to_goal.has(road.to)
    }

    is_settled = true
    for number, road in @all {
      invariant @is_true_search(leagues_to_goal, next, goal)
      invariant not is_settled or every done in @all[..number] {
        leagues_to_goal.has(done.from) == leagues_to_goal.has(done.to)
      }

      for side, (far, near) in [(road.from, road.to), (road.to, road.from)] {
        invariant @is_true_search(leagues_to_goal, next, goal)
        invariant not is_settled or every done in @all[..number] {
          leagues_to_goal.has(done.from) == leagues_to_goal.has(done.to)
        }

        invariant if is_settled and side > 0 and leagues_to_goal.has(road.to) {
          leagues_to_goal.has(road.from)
        }

        invariant if is_settled and side > 1 and leagues_to_goal.has(road.from) {
          leagues_to_goal.has(road.to)
        }

        through = (leagues_to_goal.get(near) else continue) + road.leagues
        if leagues_to_goal.get(far) is some(known) and known <= through { continue }
        proof @way_extends(number, far, near, goal)
        leagues_to_goal[far] = through
        next[far] = near
        is_settled = false
      }
    }
  }

  prove every hops: Hops {
    if @has_way_within(start, goal, hops.count) { leagues_to_goal.has(start) }
  } by {
    @none_is_missed(leagues_to_goal, start, goal, hops.count)
  }

  next.get(start)
}

// Each place that has been found has a way to the goal, and all but the goal have a next place.
spec fn Roads.is_true_search(
  self,
  found: Map<Place, Int>,
  next: Map<Place, Place>,
  goal: Place,
) -> Bool {
  found.get(goal) == 0 and every place: Place {
    next.has(place) == (found.has(place) and place != goal)
      and if found.get(place) is some(leagues) { leagues >= 0 and @has_way(place, goal) }
  }
}

pub fn Roads.connects(self, a: Place, b: Place) -> Bool {
  claim result == @has_way(a, b)

  a == b or @next_toward(a, b) is not none
}
