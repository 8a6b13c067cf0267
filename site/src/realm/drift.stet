// Which way each size of coin has lately been moving between neighboring places.
import json { Json }
import ../money/coins { Coin, size_count }
import ./market { News }
import ./places { Place }

// Older movements fade over about this long.
const memory_seconds: F32 = 40

// A cart carries so much that it would drown out the shoppers, if each of its coins counted in
// full.
const cart_weight: F32 = 0.25

// For each place that coins have left and place that they've reached, how many of each size.
pub type Drift { carried: Map<(Place, Place), [F32; 5]> = Map() }

pub Drift is Json

pub fn Drift.new() -> Drift { Drift {} }

// It's negative if more of the coin has gone the other way.
pub fn Drift.net(self, from: Place, to: Place, coin: Coin) -> F32 {
  (@carried.get((from, to)) else [0; 5])[coin] - (@carried.get((to, from)) else [0; 5])[coin]
}

pub fn Drift.note(edit self, news: News) {
  for coin in 0..size_count {
    match news {
      :sold(sale, _) => {
        to_stall = sale.payment.net(coin) * (if sale.errand.is_selling { -1 } else { 1 })
        @add(sale.errand.home, sale.town, coin, F32(to_stall))
      }
      :carted(from, to, load) => @add(from, to, coin, F32(load[coin]) * cart_weight)
      else => {}
    }
  }
}

fn Drift.add(edit self, from: Place, to: Place, coin: Coin, count: F32) {
  @carried.get_or_insert((from, to), [0; 5])[coin] += count
}

pub fn Drift.fade(edit self, seconds: F32) {
  for _, edit counts in @carried {
    for edit count in counts { count *= 1 - seconds / memory_seconds }
  }
}

test "old movements fade to about a third in forty seconds" {
  var drift = Drift()
  drift.note(:carted(:hoard, :silkmere, [400, 0, 0, 0, 0]))
  expect drift.net(:hoard, :silkmere, coins.penny) == 100
  for _ in 0..400 { drift.fade(0.1) }
  expect -37 < drift.net(:silkmere, :hoard, coins.penny) < -36
}
