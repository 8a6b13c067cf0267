// The five sizes of coin, and a purse of them. Every value is counted in pence.

pub const size_count = 5

// The sizes are numbered from the smallest up.
pub type Coin = Int where 0 <= it < size_count

pub const penny: Coin = 0
pub const bit: Coin = 1
pub const groat: Coin = 2
pub const mark: Coin = 3
pub const crown: Coin = 4

// A groat isn't a whole number of bits, nor a crown of marks, so paying takes some thought.
pub table worth(coin: Coin) -> Int {
  0    => 1
  1    => 3
  2    => 10
  3    => 30
  else => 100
}

// How many coins there are of each size.
pub type Purse = [Size; 5]

pub const empty: Purse = [0, 0, 0, 0, 0]

// The purse that has `count(coin)` of each coin.
pub fn purse_by(count: pure fn(Coin) -> Int) -> Purse {
  [count(penny), count(bit), count(groat), count(mark), count(crown)]
}

pub fn value(purse: Purse) -> Int {
  purse[penny] * worth(penny)
    + purse[bit] * worth(bit)
    + purse[groat] * worth(groat)
    + purse[mark] * worth(mark)
    + purse[crown] * worth(crown)
}

expect value([1, 2, 3, 4, 5]) == 1 + 6 + 30 + 120 + 500
