import ./kingdom { Kingdom }
import ./places { Place }
import ./roads { Road }
import ./verdicts { Counts }

// A tick is exact in binary, so the model can count them in place of seconds.
const ticks_a_second = 8

// README.md's rules for fairs, followed from outside. It goes by the stalls' queues and the news,
// where the court goes by what people are doing.
type Model {
  host: Place? = none,
  ticks_closed: Int = 0,
  abroad: Set<Size> = Set(),
  in_line: Set<Size> = Set(),
  served: Size = 0,
  kept_waiting: Size = 0,
  judged: List<(Place, Counts, Bool)> = [],
}

fn Model.charters(self) -> List<Place> { @judged.filter(fair => fair.2).map(fair => fair.0) }

fn Model.is_decided(self) -> Bool {
  @charters().size == 7 or @judged.size - @charters().size == 3
}

fn Model.judge(edit self) {
  town = @host else return
  won = @charters().size
  is_charter = @served >= 25 + 5 * won and @kept_waiting <= 12 - 2 * won
  counts = Counts { served: @served, kept_waiting: @kept_waiting }
  self = Model { judged: @judged + [(town, counts, is_charter)] }
}

fn Model.expect_a_fit_host(self, town: Place, roads: Roads) {
  unchartered = places.towns.filter(other => not @charters().has(other))
  paved = unchartered.filter(other => roads.all.any(road => other == road.from or other == road.to))
  expect (if paved.is_empty() { unchartered } else { paved }).has(town)
}

// Steps the kingdom, and keeps up with it.
fn Model.tick(edit self, edit realm: Kingdom) {
  were_going = realm.folk.map(person => person.doing is :going(_))
  news = realm.step(1 / F32(ticks_a_second))
  stage = realm.market.fair.stage
  if stage is :announced(town) and @host is none and not @is_decided() {
    @expect_a_fit_host(town, realm.roads)
    @host = town
  }

  town = @host else return
  if stage == :quiet {
    if @ticks_closed > 30 * ticks_a_second { return @judge() }
    @ticks_closed += 1
  }

  for item in news {
    :sold(sale, _) = item else continue
    if @abroad.has(sale.errand.customer) and sale.errand.home != town { @served += 1 }
  }

  for k, person in realm.folk {
    is_in_line = realm.market.stalls.any(stall => stall.queue.has(person.purse))
    if person.doing is :going(errand) {
      is_to_buy_there = not errand.is_selling and realm.market.stalls[errand.stall].town == town
      if is_to_buy_there and not were_going[k] and stage == :open(town) {
        @abroad.add(person.purse)
      }
    } else if not is_in_line {
      _ = @abroad.swap_remove(person.purse)
      _ = @in_line.swap_remove(person.purse)
    } else if @abroad.has(person.purse) and not @in_line.has(person.purse) {
      @in_line.add(person.purse)
      @kept_waiting += 1
    }
  }

  if stage == :quiet and @abroad.size == 0 { @judge() }
}

test "whatever becomes of the roads, the court's counts and verdicts are those of a plain model" {
  set_time_limit(3m)
  seed = each(1..=4)
  var realm = Kingdom.opening(seed), rng = random.new(seed), model = Model {}
  for tick in 0..20 * 60 * ticks_a_second {
    (from, to) = (Place.all[rng.below(8)], Place.all[rng.below(8)])
    if tick % 40 == 0 { realm.remove_road(from, to) }
    if tick % 60 == 0 {
      realm.build_road(Road(from, to)) catch _ {}
    }

    model.tick(edit realm)
    expect realm.court.hearing.map(heard => (heard.host, heard.counts())) == model.host.map(
      town => (town, Counts { served: model.served, kept_waiting: model.kept_waiting })
    )
    expect realm.court.verdicts.all.map(
      given => (given.town, given.counts, given.ruling == :charter)
    ) == model.judged
  }

  expect model.is_decided()
}
