import ../money/ledger { Ledger, Parties }
import ../money/payment { Payment }
import ./fairs { Fair }
import ./market { News, Stall }
import ./roads { Road }
import ./verdicts { Verdicts }

// One customer with a groat, who is on the way to buy something for 7 at Highcrown's only stall.
data Scene { market: Market, roads: Roads, person: Person }

fn Scene.new(till: Purse, home: Place = :highcrown) -> Scene {
  stalls: List<Stall> = [Stall { town: :highcrown, slot: 1, till: 1 }]
  only = Market { ledger: Ledger([till, [0, 0, 1, 0, 0]]), stalls }
  var network = Roads(), person = Person(2, home)
  network.build(Road(:applegarth, :highcrown), 999) catch _ { panic("there's paving to spare") }
  person.set_out(Errand { customer: 2, home, stall: 0, price: 7 }, only, network)
  Scene { market: only, roads: network, person }
}

// Runs until the customer starts doing something else, and returns how many seconds that took.
fn Scene.run(edit self) -> F32 {
  before = copy @person.doing
  var rng = random.new(1), steps = 0
  while @person.doing == before and steps < 1000 {
    @person.step(0.1, edit @market, @roads, edit rng)
    steps += 1
  }

  F32(steps) * 0.1
}

// Changes the till's groat for pennies from the hoard.
fn Scene.bring_change(edit self) {
  pennies = Payment { paid: [0, 0, 1, 0, 0], change: [10, 0, 0, 0, 0] }
  expect @market.ledger.swap(Parties { buyer: 1, seller: ledger.hoard }, pennies)
}

// Runs until someone who is queueing has just one step's patience left.
fn Scene.run_to_last_moment(edit self) {
  var rng = random.new(1)
  while @person.seconds > 0.1 { @person.step(0.1, edit @market, @roads, edit rng) }
  expect @person.doing is :queueing(_)
}

test "a customer pays, takes the change, and carries the goods away" {
  var scene = Scene([0, 1, 0, 0, 0])
  _ = scene.run()
  expect scene.person.has_goods and not scene.person.is_glum
  expect scene.market.ledger.purses[2] == [0, 1, 0, 0, 0]
  expect scene.market.queueing_in(:highcrown) == 0
}

test "a rich stall with no change gets a queue, which gives up in the end" {
  var scene = Scene([0, 0, 0, 0, 9])
  _ = scene.run()
  expect scene.person.is_glum and scene.market.queueing_in(:highcrown) == 1

  expect 15.9 < scene.run() < 16.2
  expect scene.market.news == [News.gave_up(:highcrown)]
  expect not scene.person.has_goods and scene.market.queueing_in(:highcrown) == 0
  expect scene.market.ledger.purses[2] == [0, 0, 1, 0, 0]
}

test "the queue is served within a second of change arriving" {
  var scene = Scene([0, 0, 1, 0, 0])
  _ = scene.run()
  scene.bring_change()
  expect scene.run() < 1
  expect scene.person.has_goods and not scene.person.is_glum
}

test "a visitor gets home even if the road has been taken up" {
  var scene = Scene([0, 1, 0, 0, 0], home: :applegarth)
  _ = scene.run()
  expect places.place_at(scene.person.walker.at) == :highcrown
  scene.roads.remove(:applegarth, :highcrown)
  for _ in 0..2 { _ = scene.run() }
  expect scene.person.doing == :resting and places.place_at(scene.person.walker.at) == :applegarth
}

test "change that arrives at the last moment still makes the sale" {
  var scene = Scene([0, 0, 1, 0, 0])
  _ = scene.run()
  scene.run_to_last_moment()
  scene.bring_change()
  _ = scene.run()
  expect scene.market.news is [:sold(_, _)]
  expect scene.person.has_goods and scene.market.queueing_in(:highcrown) == 0
}

test "a stall that has run out of money, and not of change, costs no renown" {
  var scene = Scene([0, 0, 1, 0, 0])
  errand = Errand { customer: 2, home: :highcrown, stall: 0, price: 7, is_selling: true }
  scene.person.set_out(errand, scene.market, scene.roads)
  _ = scene.run()
  scene.run_to_last_moment()
  expect scene.market.ledger.sell(Parties { buyer: 1, seller: ledger.hoard }, 10) is :sold(_)
  _ = scene.run()
  expect scene.market.news.is_empty() and scene.market.queueing_in(:highcrown) == 0
}

type Milliseconds = Int where 1 <= it <= 100
type Rhythm = List<Milliseconds> where 1 <= it.size <= 4

// How many seconds a queue takes to be served once change has come, if steps have these lengths.
fn seconds_to_serve(rhythm: [Milliseconds]) -> F32 {
  var scene = Scene([0, 0, 1, 0, 0]), rng = random.new(1), waited: F32 = 0
  _ = scene.run()
  scene.bring_change()
  loop {
    for length in rhythm {
      scene.person.step(F32(length) / 1000, edit scene.market, scene.roads, edit rng)
      waited += F32(length) / 1000
      if scene.person.doing is not :queueing(_) { return waited }
    }
  }
}

test "uneven frames don't keep a queue waiting for longer" (rhythm: Rhythm) {
  expect seconds_to_serve(rhythm) < 1
}

test "nor does a fast game on a slow screen" { expect seconds_to_serve([100, each(1..=100)]) < 1 }

// The errands that someone from Eelmarsh chooses in 400 tries. Its only road leads to Highcrown.
fn choices(purse: Purse, fair: Fair = Fair()) -> List<Errand> {
  var shares: List<Purse> = [purse], network = Roads(), rng = random.new(1)
  stalls = market.open_stalls(edit shares)
  towns = Market { ledger: Ledger(shares), stalls, fair }
  network.build(Road(:eelmarsh, :highcrown), 999) catch _ { panic("there's paving to spare") }
  List.filled_by(400, _ => Person(1, :eelmarsh).choose_errand(towns, network, edit rng))
}

// Each price that these errands have at a town's stalls, from the lowest up.
fn prices_at(town: Place, errands: [Errand]) -> List<Int> {
  there = errands.filter(errand => places.towns[errand.stall / market.stalls_per_town] == town)
  Set.of(there.map(errand => errand.price)).keys().sorted()
}

test "a shopper buys what they can afford, at home or one road away" {
  errands = choices([0, 0, 1, 1, 0])
  expect errands.all(errand => not errand.is_selling)
  expect prices_at(:highcrown, errands) == [19, 28, 29]
  expect prices_at(:eelmarsh, errands) == [1, 2, 5, 12]
  expect places.towns.count(town => not prices_at(town, errands).is_empty()) == 2
}

test "someone who has less than 40 pence goes to sell produce" {
  errands = choices([0, 3, 0, 1, 0])
  expect errands.all(errand => errand.is_selling)
  expect prices_at(:highcrown, errands) == List.filled_by(11, k => 100 + k * 10)
}

test "every town sells something to the poorest shopper" {
  expect places.prices(each(places.towns)).any(price => price <= hard_up)
}

test "a fair's customers pay its prices, once it's open, and only in its town" {
  var fair = Fair(), network = Roads(), rng = random.new(1)
  network.build(Road(:hoard, :highcrown), 999)
  fair.step(50, network, Verdicts(), edit rng)
  expect fair.stage == :announced(:highcrown)
  expect prices_at(:highcrown, choices([0, 0, 0, 0, 1], fair: fair)) == [19, 28, 29, 98]

  fair.step(25, network, Verdicts(), edit rng)
  errands = choices([0, 0, 0, 0, 1], fair: fair)
  expect prices_at(:highcrown, errands) == [9, 27, 29, 96]
  expect prices_at(:eelmarsh, errands) == [1, 2, 5, 12]

  // Ten in eleven go to the fair, where two in three would go on another day.
  expect errands.count(errand => not [1, 2, 5, 12].has(errand.price)) > 340
}

test "someone who comes home swaps their loose change for larger coins" {
  var scene = Scene([0, 0, 1, 0, 0])
  _ = scene.run()
  scene.bring_change()
  _ = scene.run()
  expect scene.market.ledger.purses[2] == [3, 0, 0, 0, 0]

  // The till has 7 pennies and a groat. With 7 more, the customer can buy that groat back.
  for _ in 0..7 {
    expect scene.market.ledger.sell(Parties { buyer: 1, seller: 2 }, 1) is :sold(_)
  }

  for _ in 0..2 { _ = scene.run() }
  expect scene.person.doing == :resting and scene.market.ledger.purses[2] == [0, 0, 1, 0, 0]
}
