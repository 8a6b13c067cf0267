import shading { vec2 }

test "a road needs two places that aren't joined yet, and enough paving" {
  var roads = Roads()
  road = Road(:hoard, :highcrown)
  expect roads.build(road, road.leagues - 3) fails Refusal.too_long(3)
  roads.build(road, road.leagues)
  expect roads.build(Road(:highcrown, :hoard), 999) fails Refusal.already_joined
  expect roads.build(Road(:hoard, :hoard), 999) fails Refusal.same_place
  expect roads.neighbors(:highcrown) == [Place.hoard]
}

test "taking up a road frees its paving" {
  var roads = Roads()
  roads.build(Road(:hoard, :highcrown), 999)
  roads.remove(:highcrown, :hoard)
  expect roads.leagues() == 0 and not roads.connects(:hoard, :highcrown)
}

test "two short roads are a better way than one long one" {
  var roads = Roads()
  roads.build(Road(:hoard, :silkmere, [vec2(200, 0)]), 999)
  roads.build(Road(:hoard, :highcrown), 999)
  expect roads.next_toward(:hoard, :silkmere) == :silkmere
  roads.build(Road(:silkmere, :highcrown), 999)
  expect roads.next_toward(:hoard, :silkmere) == :highcrown
  expect roads.next_toward(:hoard, :eelmarsh) is none
}

test "a road can be walked from either end" {
  start = each(Place.hoard, Place.highcrown)
  expect start.reach(Road(:hoard, :highcrown).way_from(start)[0]) < 1.3
}

test "a road costs the length of its line, so a detour costs more" {
  // The Hoard is 40 leagues from Highcrown, and 50 from it by way of this point.
  expect Road(:hoard, :highcrown, [vec2(101, 47)]).leagues == 40
  expect 47 <= Road(:hoard, :highcrown, [vec2(116, 47)]).leagues <= 50
}
