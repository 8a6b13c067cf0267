// The record of each town's trade, and the renown that the player has earned by it.
import json { Json }
import ./market { News, Sale }
import ./places { Place }

// Each rank brings more leagues of paving, and most bring another cart.
pub table Rank | title: Str            | renown: Int | paving: Int | carts: Int {
  counter      | "Pennycounter"        | 0           | 260         | 2
  changer      | "Moneychanger"        | 200         | 370         | 3
  warden       | "Warden of the Tills" | 800         | 480         | 4
  master       | "Master of the Mint"  | 2000        | 600         | 5
  chancellor   | "Dragon's Chancellor" | 4000        | 900         | 5
}

pub fn Rank.next(self) -> Rank? { Rank.all.get(Int(self) + 1) }

const renown_lost_per_sale = 2
const sales_remembered = 3

// `latest` has the newest sale first.
pub data Tally { sold: Int = 0, lost: Int = 0, latest: List<Sale> = [] }

pub type Chronicle { pub readonly renown: Int = 0, tallies: List<Tally> }
  claim @renown >= 0
  claim @tallies.size == Place.all.size

pub Chronicle is Json

pub fn Chronicle.new() -> Chronicle { Chronicle { tallies: Place.all.map(_ => Tally {}) } }

// Every receipt is its own town's and adds up, and there's no renown without a sale behind it.
pub fn Chronicle.is_sound(self, most_errands: F64) -> Bool {
  Place.all.all(town => {
    tally = @tally(town)
    [tally.sold, tally.lost].all(count => 0 <= F64(count) <= most_errands)
      and tally.latest.size == min(tally.sold, sales_remembered)
      and tally.latest.all(sale => sale.town == town and sale.is_sound())
  }) and @renown <= @tallies.sum(tally => tally.sold)
}

pub fn Chronicle.tally(self, town: Place) -> read Tally { @tallies[Int(town)] }

pub fn Chronicle.rank(self) -> Rank {
  Rank.all.last_where(rank => rank.renown <= @renown) else :counter
}

// Only trade between towns earns renown. A lost sale costs some, but never costs a rank.
pub fn Chronicle.note(edit self, news: News) {
  claim Int(@rank()) >= Int((old self).rank())
  claim @rank().paving >= (old self).rank().paving and @rank().carts >= (old self).rank().carts
  claim @renown >= old @renown or news is :gave_up(_)

  match news {
    :sold(sale, _) => {
      edit tally = @tallies[Int(sale.town)]
      tally.sold += 1
      tally.latest.insert(0, sale)
      tally.latest.truncate(sales_remembered)
      if sale.errand.home != sale.town { @renown += 1 }
    }
    :gave_up(town) => {
      @tallies[Int(town)].lost += 1
      @renown = max(@renown - renown_lost_per_sale, @rank().renown)
    }
    else => {}
  }
}
