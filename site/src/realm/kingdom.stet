// The whole kingdom: its market, its roads, and everyone who travels them.
import random { Rng }
import ../money/coins { Purse }
import ../money/ledger { Ledger }
import ./carts { Cart, Livery }
import ./folk { Person }
import ./market { Market, News }
import ./places { Place }
import ./roads { Road, Roads }

pub type Kingdom {
  pub readonly market: Market,
  pub readonly roads: Roads,
  pub readonly folk: List<Person>,
  pub readonly carts: List<Cart>,
  pub readonly time: F64 = 0,
  rng: Rng,
}

// A kingdom with no roads, in which every till has the coins that it likes.
pub fn Kingdom.new(seed: Int) -> Kingdom {
  var shares = List<Purse>(), fleet = List<Cart>()
  stalls = market.open_stalls(edit shares)
  people = folk.settle(edit shares)
  for livery in Livery.all {
    shares.push(carts.load)
    fleet.push(Cart(livery, shares.size))
  }

  Kingdom {
    market: Market { ledger: Ledger(shares), stalls },
    roads: Roads(),
    folk: people,
    carts: fleet,
    rng: random.new(seed),
  }
}

// Where a game begins. Three roads have been open for long enough to drain two great markets, and
// the first cart is just setting out for one of them.
pub fn Kingdom.opening(seed: Int) -> Kingdom {
  var kingdom = Kingdom(seed)
  for road in [
    Road(:hoard, :highcrown), Road(:highcrown, :applegarth), Road(:highcrown, :eelmarsh),
    Road(:silkmere, :barleywick),
  ] {
    kingdom.build_road(road) catch _ { panic("there's paving for the first roads") }
  }

  for _ in 0..700 { _ = kingdom.step(0.1) }
  _ = kingdom.toggle_stop(:crimson, :highcrown)
  kingdom
}

// Moves everything on, and returns what happened.
pub fn Kingdom.step(edit self, seconds: F32) -> List<News> {
  @time += seconds
  for edit person in @folk { person.step(seconds, edit @market, @roads, edit @rng) }
  for edit cart in @carts { cart.step(seconds, edit @market, @roads) }
  replace(edit @market.news, [])
}

pub fn Kingdom.build_road(edit self, road: Road) { @roads.build(road, 999) }

pub fn Kingdom.remove_road(edit self, a: Place, b: Place) { @roads.remove(a, b) }

pub fn Kingdom.toggle_stop(edit self, livery: Livery, town: Place) -> Bool {
  @carts[Int(livery)].toggle_stop(town)
}
