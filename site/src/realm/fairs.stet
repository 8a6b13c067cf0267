// Now and then a town holds a fair. Its neighbors flock in, and empty its tills of small change.
import json { Json }
import random { Rng }
import ./places { Place }
import ./roads { Roads }
import ./verdicts { Verdicts }

const quiet_seconds: F32 = 50
const notice_seconds: F32 = 25
const open_seconds: F32 = 45

// A verdict waits this long for the last fairgoers, which is well within the quiet that follows.
const grace_seconds: F32 = 30

const fair_appeal = 30.0
const fair_prices: [Int; 4] = [9, 27, 29, 96]

pub type Stage = quiet | announced(Place) | open(Place)

// `seconds` is how long is left of this stage.
pub type Fair { pub readonly stage: Stage = :quiet, pub readonly seconds: F32 = quiet_seconds }

pub Fair is Json

pub fn Fair.new() -> Fair { Fair {} }

pub fn Fair.is_sound(self) -> Bool {
  match @stage {
    :quiet => 0 < @seconds <= quiet_seconds
    :announced(town) => town != :hoard and 0 < @seconds <= notice_seconds
    :open(town) => town != :hoard and 0 < @seconds <= open_seconds
  }
}

// The town whose fair has been announced, until it closes.
pub fn Fair.host(self) -> Place? {
  match @stage {
    :quiet => none
    :announced(town) | :open(town) => town
  }
}

pub fn Fair.step(edit self, seconds: F32, roads: Roads, given: Verdicts, edit rng: Rng) {
  // Until the game is decided, a fair that's due is never put off, and its host has no charter.
  claim if old @stage == :quiet and old @seconds - seconds <= 0 and given.ending() is none {
    @stage is :announced(_)
  }

  claim if old @stage == :quiet and @stage is :announced(host) and given.ending() is none {
    given.may_judge(host)
  }

  @seconds -= seconds
  if @seconds > 0 { return }
  self = match @stage {
    :quiet => announce(roads, given, edit rng)
    :announced(town) => Fair { stage: :open(town), seconds: open_seconds }
    :open(_) => Fair()
  }
}

fn announce(roads: Roads, given: Verdicts, edit rng: Rng) -> Fair {
  host = rng.choice(possible_hosts(roads, given)) else return Fair()
  Fair { stage: :announced(host), seconds: notice_seconds }
}

// Until the game is decided, a host has no charter, and taking up roads never puts off a fair.
fn possible_hosts(roads: Roads, given: Verdicts) -> List<Place> {
  claim if given.ending() is none {
    not result.is_empty() and every town in result { given.may_judge(town) }
  }

  with_roads = places.towns.filter(town => not roads.neighbors(town).is_empty())
  if given.ending() is not none { return with_roads }
  proof given.some_town_lacks_a_charter()
  preferred = with_roads.filter(town => not given.has_charter(town))
  if preferred.is_empty() {
    places.towns.filter(town => not given.has_charter(town))
  } else {
    preferred
  }
}

// Whether the last fair's verdict can't wait until these seconds have passed.
pub fn Fair.is_past_judging_in(self, seconds: F32) -> Bool {
  @stage == :quiet and not (@seconds - seconds >= quiet_seconds - grace_seconds)
}

pub fn Fair.appeal_of(self, town: Place) -> F64 {
  if @stage == :open(town) { fair_appeal } else { town.appeal }
}

pub fn Fair.prices_in(self, town: Place) -> [Int; 4] {
  if @stage == :open(town) { fair_prices } else { places.prices(town) }
}

pub fn ever_asks(town: Place, price: Int) -> Bool {
  places.prices(town).has(price) or fair_prices.has(price)
}

// A town asks the fair's prices while its own fair is open, and its everyday ones otherwise.
pub spec fn Fair.is_asking(self, town: Place, price: Int) -> Bool {
  if @stage is :open(host) and host == town {
    fair_prices.has(price)
  } else {
    places.prices(town).has(price)
  }
}

test "a fair is announced for a town that has a road, draws crowds there, and ends" {
  var network = Roads(), fair = Fair(), rng = random.new(1)
  network.build(roads.Road(:hoard, :ewesdale), 999)
  fair.step(50, network, Verdicts(), edit rng)
  expect fair.stage == :announced(:ewesdale) and fair.appeal_of(:ewesdale) == 3
  fair.step(25, network, Verdicts(), edit rng)
  expect fair.appeal_of(:ewesdale) == 30 and fair.appeal_of(:eelmarsh) == 3
  fair.step(45, network, Verdicts(), edit rng)
  expect fair.stage == :quiet
}
