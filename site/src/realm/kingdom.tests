// Trade in a whole kingdom.
import json
import ../money/coins { crown, penny }
import ../money/payment
import ./setups { crossroads, play_for }

test "copper drifts to the villages, and gold to the great market" {
  var kingdom = crossroads(each(1..4))

  // Later on, Highcrown has no pennies left to lose, and a village's fair may turn the drift round.
  play_for(edit kingdom, 70)
  (city, village) = (kingdom.market.coins_in(:highcrown), kingdom.market.coins_in(:eelmarsh))
  expect village[penny] > 3 * city[penny] and city[crown] > village[crown]
  expect kingdom.drift.net(:highcrown, :eelmarsh, penny) > 0
}

test "a cart saves most of a great market's queue" {
  seed = each(1..4)
  var served = crossroads(seed), neglected = crossroads(seed), saved = 0, waiting = 0
  expect served.toggle_stop(:crimson, :highcrown)
  for _ in 0..30 {
    play_for(edit served, 5)
    play_for(edit neglected, 5)
    waiting += neglected.market.queueing_in(:highcrown)
    saved += neglected.market.queueing_in(:highcrown) - served.market.queueing_in(:highcrown)
  }

  expect waiting > 100 and saved * 2 > waiting
}

test "with everyone trading at once, no coin is lost and the dragon gains nothing" {
  var kingdom = crossroads(each(1..4))
  expect kingdom.toggle_stop(:crimson, :eelmarsh) and kingdom.toggle_stop(:crimson, :highcrown)
  opening = copy kingdom.market.ledger
  play_for(edit kingdom, 180)

  book = kingdom.market.ledger
  expect coins.purse_by(coin => book.purses.sum(purse => purse[coin])) == ledger.minted
  for purse in [ledger.hoard, kingdom.carts()[0].purse] {
    expect book.value_of(purse) == opening.value_of(purse)
  }

  expect book.purses[ledger.hoard] != opening.purses[ledger.hoard]

  queueing = kingdom.folk.count(person => person.doing is :queueing(_))
  expect queueing == kingdom.market.stalls.sum(stall => stall.queue.size)
}

test "trade earns more paving and a third cart" {
  var kingdom = Kingdom.opening(1)
  kingdom.build_road(Road(:hoard, :silkmere))
  expect kingdom.toggle_stop(:azure, :silkmere)
  expect kingdom.build_road(Road(:hoard, :ewesdale)) fails roads.Refusal.too_long(_)
  expect not kingdom.toggle_stop(:violet, :ewesdale)

  play_for(edit kingdom, 90)
  kingdom.build_road(Road(:hoard, :ewesdale))
  expect kingdom.toggle_stop(:violet, :ewesdale)
}

test "the dragon brings pennies to a town that has no road from the hoard, and then naps" {
  var kingdom = Kingdom.opening(1)
  expect kingdom.market.is_short_of(:silkmere, penny)
    or kingdom.market.is_short_of(:silkmere, coins.bit)
  expect not kingdom.send_dragon(:hoard)
  expect kingdom.send_dragon(:silkmere) and not kingdom.send_dragon(:highcrown)
  play_for(edit kingdom, 5)
  expect not kingdom.market.is_short_of(:silkmere, penny)
    and kingdom.market.queueing_in(:silkmere) == 0

  play_for(edit kingdom, 60)
  expect not kingdom.send_dragon(:highcrown)
  play_for(edit kingdom, 10)
  expect kingdom.market.ledger.purses[kingdom.dragon.purse][penny] >= 50  // It has filled up again.
  expect kingdom.send_dragon(:highcrown)
}

test "in a long game, nobody leaves a queue unserved while the two purses could settle" {
  set_time_limit(3m)
  var kingdom = Kingdom.opening(each(1..=4)), unserved = 0
  kingdom.build_road(Road(:hoard, :silkmere))
  expect kingdom.toggle_stop(:azure, :silkmere)
  for _ in 0..20 * 60 * 10 {
    (doings, purses) = (kingdom.folk.map(person => person.doing), copy kingdom.market.ledger.purses)
    _ = kingdom.step(0.1)
    for number, person in kingdom.folk {
      :queueing(errand) = doings[number] else continue
      till = kingdom.market.stalls[errand.stall].till
      is_untouched = [till, person.purse].all(k => kingdom.market.ledger.purses[k] == purses[k])
      if person.doing is :queueing(_) or not is_untouched { continue }

      (buyer, seller) = if errand.is_selling { (till, person.purse) } else { (person.purse, till) }
      expect payment.work_out(purses[buyer], purses[seller], errand.price) is none
      unserved += 1
    }
  }

  expect unserved > 100
}

test "each piece of news is counted once, in the chronicle and in the drift" {
  var kingdom = crossroads(1), chronicle = Chronicle(), drift = Drift()
  for _ in 0..900 {
    drift.fade(0.1)
    for news in kingdom.step(0.1) {
      chronicle.note(news)
      drift.note(news)
    }
  }

  expect chronicle.renown > 0 and chronicle.tally(:highcrown).lost > 0
  expect kingdom.chronicle == chronicle and kingdom.drift == drift
}

type Leftover = Int where 0 <= it <= 60

test "whatever is left in their purses, a cart and the dragon leave a full hoard with their loads" (
  left: [Leftover; 4],
) {
  purse: Purse = [left[0], left[1], left[2], left[3], 9]
  var towns = Market { ledger: Ledger([purse, purse]), stalls: [] }, network = Roads()
  var cart = Cart(:crimson, 1), beast = Dragon(2)
  network.build(Road(:hoard, :highcrown), 999)
  expect cart.toggle_stop(:highcrown) and beast.send(:highcrown)
  cart.step(0.1, edit towns, network)
  beast.step(0.1, edit towns)
  for coin in 0..crown {
    expect towns.ledger.purses[1][coin] >= carts.load[coin]
    expect towns.ledger.purses[2][coin] >= dragon.load[coin]
  }
}

// The rest is for other files' tests, which can't reach into a Kingdom themselves.

// It names each part, since a generator has no `==`.
pub fn is_same_game(a: Kingdom, b: Kingdom) -> Bool {
  (a.market, a.roads, a.folk, a.fleet) == (b.market, b.roads, b.folk, b.fleet)
    and (a.dragon, a.chronicle, a.drift) == (b.dragon, b.chronicle, b.drift)
    and a.carts_sent_to == b.carts_sent_to
    and (a.court, a.time, a.rng.stand_in()) == (b.court, b.time, b.rng.stand_in())
}

// All five carts, earned or not.
pub fn fleet_of(kingdom: Kingdom) -> [Cart] { kingdom.fleet }

pub fn with_court(kingdom: Kingdom, court: Court) -> Kingdom { Kingdom { ..kingdom, court } }

pub fn with_luck(kingdom: Kingdom, seed: Int) -> Kingdom {
  Kingdom { ..kingdom, rng: random.new(seed) }
}

// The hoard makes up the difference.
pub fn set_purse(edit kingdom: Kingdom, number: Size, purse: Purse) {
  var purses = copy kingdom.market.ledger.purses
  purses[number] = purse
  kingdom.market.ledger = Ledger(purses[1..])
}

pub fn set_renown(edit kingdom: Kingdom, renown: Int) {
  text = json.encode(Chronicle()).replace(`"renown":0`, `"renown":` + "{renown}")
  kingdom.chronicle = json.decode<Chronicle>(text)
}

// The person at this position in `folk` will rest for this long.
pub fn rest(edit kingdom: Kingdom, position: Size, seconds: Int) {
  edit person = kingdom.folk[position]
  var fields = json.Tree.read_json(json.encode(person)) else panic("that isn't JSON")
  expect fields.put("seconds", json.Tree.read_json("{seconds}") else panic("that isn't a number"))
  person = json.decode<Person>(fields.json())
}
