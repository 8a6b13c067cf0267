test "exact coins need no change" {
  expect work_out([2, 1, 1, 0, 0], coins.empty, 14)
    == Payment { paid: [1, 1, 1, 0, 0], change: coins.empty }
}

test "a large coin and its change are preferred to a fistful of pennies" {
  expect work_out([9, 0, 1, 0, 0], [1, 0, 0, 0, 0], 9)
    == Payment { paid: [0, 0, 1, 0, 0], change: [1, 0, 0, 0, 0] }
}

test "a way is found where paying the largest coin first leads nowhere" {
  expect work_out([0, 4, 1, 0, 0], coins.empty, 12)?.paid == [0, 4, 0, 0, 0]
}

test "the change may be a larger coin than any that was paid" {
  expect work_out([0, 4, 0, 0, 0], [0, 0, 1, 0, 0], 2)
    == Payment { paid: [0, 4, 0, 0, 0], change: [0, 0, 1, 0, 0] }
}

test "two rich purses can fail over a penny" {
  expect work_out([0, 0, 5, 5, 5], [0, 0, 5, 5, 5], 1) is none
}

type Few = Int where 0 <= it <= 2

// Every handful that can be taken from a purse.
fn handfuls(purse: Purse) -> List<Purse> {
  var found: List<Purse> = [coins.empty]
  for coin in 0..size_count {
    found = found.flat_map(handful => List.filled_by(purse[coin] + 1, count => {
      var more = handful
      more[coin] = count
      more
    }))
  }

  found
}

test "no pair of handfuls pays the price with fewer coins" (a: [Few; 5], b: [Few; 5], price: u8) {
  buyer: Purse = [a[0], a[1], a[2], a[3], a[4]]
  seller: Purse = [b[0], b[1], b[2], b[3], b[4]]
  changes = handfuls(seller)
  counts = handfuls(buyer).flat_map(paid => {
    changes
      .filter(change => value(paid) - value(change) == price)
      .map(change => paid.sum() + change.sum())
  })

  expect work_out(buyer, seller, price)?.coin_count() == counts.min()
}
