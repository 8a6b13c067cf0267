// The townsfolk. Each walks to a stall at home or one road away, makes one sale, and walks back.
import json { Json }
import random { Rng }
import shading { Vec2, vec2 }
import ../money/coins { Purse }
import ../money/payment { pence }
import ./fairs
import ./market { Errand, Market, News }
import ./path { Walker }
import ./places { Place }
import ./roads { Roads }

const folk_per_town = 24
const opening_purse: Purse = [1, 2, 1, 1, 1]

// In leagues a second.
const pace: F32 = 6

// How many seconds someone queues before giving up, and how often they ask again meanwhile.
const patience: F32 = 16
const retry_seconds: F32 = 0.8

// Someone who has less than this goes out to sell, and not to buy. Every town sells something
// cheaper.
const hard_up = 40

// What they ask for their produce, in tens of pence.
const fewest_tens = 10
const most_tens = 20

pub type Doing = resting | going(Errand) | queueing(Errand) | lingering | returning

// `seconds` is how long is left of resting, queueing or lingering, and someone in a queue asks
// again as it nears `retry_at`. `way_home` is kept from the start, so that nobody is stranded if
// their road is taken up.
pub type Person {
  pub readonly purse: Size,
  pub readonly home: Place,
  pub readonly walker: Walker,
  pub readonly doing: Doing = :resting,
  pub readonly has_goods: Bool = false,
  pub readonly is_glum: Bool = false,
  seconds: F32,
  retry_at: F32 = 0,
  way_home: List<Vec2> = [],
}
  // Nobody shops with another's purse, or earns renown for another town.
  claim if errand_of(@doing) is some(errand) { errand.customer == @purse and errand.home == @home }

pub Person is Json

spec fn errand_of(doing: Doing) -> Errand? {
  match doing {
    :going(errand) | :queueing(errand) => errand
    else => none
  }
}

// Makes every town's people, and adds their purses to those that the ledger will open with.
pub fn settle(edit shares: List<Purse>) -> List<Person> {
  var folk = List<Person>()
  for home in places.towns {
    for _ in 0..folk_per_town {
      shares.push(opening_purse)
      folk.push(Person(shares.size, home))
    }
  }

  folk
}

pub fn Person.new(purse: Size, home: Place) -> Person {
  door =
    home.at() + shading.direction(2.6 + shading.random(purse) * 4.2) * places.square_radii * 1.1
  Person { purse, home, walker: Walker(door), seconds: shading.random(-purse) * 12 }
}

pub fn Person.is_sound(self, market: Market) -> Bool {
  if @doing is :going(errand) | :queueing(errand) {
    stall = market.stalls.get(errand.stall) else return false
    is_usual_price = if errand.is_selling {
      errand.price % 10 == 0 and fewest_tens <= errand.price / 10 <= most_tens
    } else {
      fairs.ever_asks(stall.town, errand.price)
    }

    if not is_usual_price { return false }
  }

  // Whoever is in a queue asks again within a second.
  if @doing is :queueing(_) and @seconds - @retry_at > 1 { return false }
  @walker.is_sound() and @way_home.all(path.is_in_reach) and max(@seconds, @retry_at) <= patience
}

pub fn Person.step(edit self, seconds: F32, edit market: Market, roads: Roads, edit rng: Rng) {
  spec before = old market
  spec was = old @doing

  claim market.spares_all_but(before, @purse)

  // Someone who sets out to buy can afford it, and it's at a price that the stall's town is asking.
  claim if errand_of(was) is none and errand_of(@doing) is some(errand) and not errand.is_selling {
    errand.price <= pence(before.ledger.purses[@purse])
      and before.fair.is_asking(before.stalls[errand.stall].town, errand.price)
  }

  // An errand keeps its stall and its price until it's over.
  claim if errand_of(was) is some(errand) and errand_of(@doing) is not none {
    errand_of(@doing) == errand
  }

  // Nobody joins a queue unless change is what's lacking.
  claim if @doing is :queueing(errand) and was is not :queueing(_) {
    before.lacks_change_for(errand)
  }

  // Money only changes hands, and news is only made, as an errand ends.
  claim if errand_of(was) is some(errand) and errand_of(@doing) is none {
    market.has_concluded(before, errand)
  } else {
    market.ledger.has_same_wealth(before.ledger) and identical(market.news, before.news)
  }

  @walker.advance(seconds * pace * (0.85 + shading.random(@purse * 3) * 0.3))
  @seconds -= seconds
  match @doing {
    :resting if @seconds <= 0 => @set_out(@choose_errand(market, roads, edit rng), market, roads)
    :going(errand) if @walker.has_arrived() => @ask(errand, edit market)
    :queueing(errand) => @wait_in_line(errand, seconds, edit market)
    :lingering if @seconds <= 0 => @head_home()
    :returning if @walker.has_arrived() => @come_home(edit market, edit rng)
    else => {}
  }
}

// Sellers go where the money is, which keeps wealth spread out even as the coins drift.
fn Person.choose_errand(self, market: Market, roads: Roads, edit rng: Rng) -> Errand {
  wealth = market.ledger.value_of(@purse)
  is_selling = wealth < hard_up
  nearby = (roads.neighbors(@home) + [@home]).flat_map(town => market.stalls_in(town))
  pulls = nearby.map(number => {
    stall = market.stalls[number]
    if is_selling {
      F64(market.ledger.value_of(stall.till) + 1).powi(6)
    } else {
      market.fair.appeal_of(stall.town)
    }
  })

  stall = nearby[rng.weighted(pulls) else panic("every stall has some pull")]
  affordable = market.fair.prices_in(market.stalls[stall].town).filter(price => price <= wealth)
  price = if is_selling {
    rng.between(fewest_tens, most_tens) * 10
  } else {
    affordable[rng.below(affordable.size)]
  }

  Errand { customer: @purse, home: @home, stall, price, is_selling }
}

fn Person.set_out(edit self, errand: Errand, market: Market, roads: Roads) {
  proved require errand.customer == @purse and errand.home == @home

  stall = market.stalls[errand.stall]

  // Everyone keeps to their own side of the road, and of the counter.
  elbow_room = vec2(shading.random(@purse * 5), shading.random(@purse * 7)) - 0.5
  road = roads.between(@home, stall.town)?.way_from(@home) else []
  way = [@walker.at] + road.map(point => point + elbow_room * 1.4)
  @walker.follow(way + [stall.at() + vec2(elbow_room.x * 4.4, 1.5 + elbow_room.y)])
  @way_home = way.reversed()
  (@doing, @has_goods) = (:going(errand), errand.is_selling)
}

fn Person.ask(edit self, errand: Errand, edit market: Market) {
  proved require errand_of(@doing) == errand

  match market.try_sale(errand, @walker.at) {
    :sold(_) => {
      (@has_goods, @is_glum) = (not errand.is_selling, false)
      @leave_counter(errand, edit market)
    }
    :too_poor => @leave_counter(errand, edit market)
    :no_change => if @doing is :going(_) {
      market.stalls[errand.stall].queue.push(@purse)
      (@doing, @seconds, @is_glum) = (:queueing(errand), patience, true)
      @retry_at = patience - retry_seconds
    }
  }
}

fn Person.wait_in_line(edit self, errand: Errand, seconds: F32, edit market: Market) {
  proved require @doing == :queueing(errand)

  stall = market.stalls[errand.stall]
  position = stall.queue.find(@purse) else panic("someone who is queueing is in the queue")
  @walker.follow([stall.queue_spot(position)])

  // Change may have come since they last asked, so nobody gives up without asking once more.
  if @seconds - seconds < @retry_at or @seconds <= 0 {
    @retry_at -= retry_seconds
    @ask(errand, edit market)
  }

  if @seconds <= 0 and @doing is :queueing(_) {
    market.news.push(:gave_up(market.stalls[errand.stall].town))
    @leave_counter(errand, edit market)
  }
}

fn Person.leave_counter(edit self, errand: Errand, edit market: Market) {
  market.stalls[errand.stall].queue.retain(purse => purse != @purse)
  (@doing, @seconds) = (:lingering, 1.2)
}

fn Person.head_home(edit self) {
  @walker.follow(@way_home)
  @doing = :returning
}

fn Person.come_home(edit self, edit market: Market, edit rng: Rng) {
  if rng.choice(market.stalls_in(@home)) is some(stall) { market.tidy_purse(@purse, stall) }
  (@doing, @seconds) = (:resting, 1 + F32(rng.float()) * 4)
  (@has_goods, @is_glum) = (false, false)
}
