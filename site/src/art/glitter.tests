import shading { vec2 }
import ../money/coins { Purse, purse_by }
import ../money/payment { Payment }
import ../realm/market { Errand, News, Sale }
import ../realm/places { Place }

// Someone from one town has dealt with a stall in another.
fn visit(
  home: Place,
  town: Place,
  paid: Purse,
  change: Purse = coins.empty,
  is_selling: Bool = false,
) -> News {
  errand = Errand {
    customer: 1,
    home,
    stall: 0,
    price: coins.value(paid) - coins.value(change),
    is_selling,
  }

  :sold(Sale { town, errand, payment: Payment { paid, change } }, vec2(0, 0))
}

// The sparks at this time, where the only road runs southeast from Highcrown to Eelmarsh.
fn sparks_after(happened: [News], time: F64 = 0) -> List<Spark> {
  var network = Roads(), drift = Drift()
  network.build(Road(:highcrown, :eelmarsh), 999) catch _ { panic("there's paving to spare") }
  for news in happened { drift.note(news) }
  on_roads(network, drift, Sky(time, 1))
}

fn by_metal(sparks: [Spark]) -> Purse {
  purse_by(coin => sparks.count(spark => spark.color == metals.tint(coin)))
}

// Whether most of a metal's sparks are heading for Eelmarsh. One may be starting over.
fn heads_east(happened: [News], coin: Coin) -> Bool {
  (now, soon) = (sparks_after(happened), sparks_after(happened, time: 0.1))
  var eastward = 0
  for k, spark in now {
    if spark.color == metals.tint(coin) {
      eastward += if soon[k].at.x > spark.at.x { 1 } else { -1 }
    }
  }

  expect eastward != 0
  eastward > 0
}

test "each metal glitters by how many of its coins have moved" {
  sparks = sparks_after([visit(:eelmarsh, :highcrown, [0, 0, 3, 2, 1], change: [9, 4, 0, 0, 0])])
  expect by_metal(sparks) == [22, 10, 8, 5, 3]
  road = Road(:highcrown, :eelmarsh)
  expect sparks.all(spark => road.points.any(point => (point - spark.at).length() < 2.5))
}

test "a payment streams toward the seller, and its change toward the buyer" {
  (paid, change) = each((4, 0), (3, 1), (2, 1))
  is_selling = each(false, true)
  happened: List<News> = [
    visit(
      :eelmarsh,
      :highcrown,
      purse_by(coin => if coin == paid { 5 } else { 0 }),
      change: purse_by(coin => if coin == change { 5 } else { 0 }),
      is_selling: is_selling,
    ),
  ]

  expect heads_east(happened, paid) == is_selling and heads_east(happened, change) != is_selling
}

test "a cart's load glitters at a quarter of its weight, the way that the cart went" {
  happened: List<News> = [:carted(:highcrown, :eelmarsh, [36, 0, 0, 0, 4])]
  expect by_metal(sparks_after(happened)) == [22, 0, 0, 0, 3] and heads_east(happened, coins.penny)
}

test "a road is dark if its coins have come back, or were spent at home or on another road" {
  pennies: Purse = [5, 0, 0, 0, 0]
  expect sparks_after([
    visit(:eelmarsh, :highcrown, pennies),
    visit(:highcrown, :eelmarsh, pennies),
  ]).is_empty()
  expect sparks_after([visit(:eelmarsh, :eelmarsh, pennies)]).is_empty()
  expect sparks_after([visit(:silkmere, :highcrown, pennies)]).is_empty()
}
