import random as dice
import ../realm/places { Place }
import ../realm/roads { Road, Roads }
import ../realm/verdicts { Verdicts }

// Ewesdale's fair, once this many of its stages are over: quiet, announced and open.
fn fair_after(stages: Int) -> Fair {
  var network = Roads(), fair = Fair(), rng = dice.new(1)
  network.build(Road(:hoard, :ewesdale), 999) catch _ { panic("there's paving to spare") }
  for _ in 0..stages { fair.step(fair.seconds, network, Verdicts(), edit rng) }
  fair
}

test "a maypole stands in the square from when a fair is announced until it ends" {
  standing = List.filled_by(
    4,
    stages => maypole(fair_after(stages)).map(pole => places.place_at(pole.at) == :ewesdale),
  )
  expect standing == [none, true, true, none]
}

test "there are only fireworks while the fair is open" {
  expect List.filled_by(4, stages => fireworks(fair_after(stages), Sky(7, 1)).size)
    == [0, 0, 108, 0]
}

test "fireworks burst above the fair's town" (tenths: u16) {
  for spark in fireworks(fair_after(2), Sky(F64(tenths) / 10, 1)) {
    offset = spark.at - Place.ewesdale.at()
    expect offset.x.abs() < 20 and -27 < offset.y < -2
  }
}

test "a rocket's sparks fly apart, and have gone out by the end" {
  (early, late) = (burst(vec2(0, 0), 1, 0.1), burst(vec2(0, 0), 1, 0.5))
  expect (late[0].at - late[18].at).length() > 2 * (early[0].at - early[18].at).length()
  expect late.all(spark => spark.radius > 1)
  expect burst(vec2(0, 0), 1, 1).all(spark => spark.radius == 0)
}
