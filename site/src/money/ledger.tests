const pair = Parties { buyer: 1, seller: 2 }

test "the hoard keeps what isn't handed out" {
  ledger = Ledger([[1, 0, 0, 0, 2], [4, 0, 0, 0, 0]])
  expect ledger.purses[hoard] == [minted[0] - 5, minted[1], minted[2], minted[3], minted[4] - 2]
}

test "a sale moves the payment one way and the change the other" {
  var ledger = Ledger([[0, 0, 1, 0, 0], [1, 1, 0, 0, 0]])
  expect ledger.sell(pair, 7) is :sold(_)
  expect ledger.purses[1] == [0, 1, 0, 0, 0] and ledger.purses[2] == [1, 0, 1, 0, 0]
}

test "lack of change is told apart from lack of money" {
  var ledger = Ledger([[0, 0, 1, 0, 0], [0, 0, 0, 0, 1]])
  expect ledger.sell(pair, 9) is :no_change
  expect ledger.sell(pair, 11) is :too_poor
  expect ledger.sell(pair, 10) is :sold(_)
}

test "a swap has to be even, and in hand" {
  var ledger = Ledger([[0, 0, 1, 0, 0], [1, 3, 0, 0, 0]])
  expect not ledger.swap(pair, Payment { paid: [0, 0, 1, 0, 0], change: [0, 3, 0, 0, 0] })
  expect not ledger.swap(pair, Payment { paid: [0, 0, 1, 0, 0], change: [4, 2, 0, 0, 0] })
  expect ledger.swap(pair, Payment { paid: [0, 0, 1, 0, 0], change: [1, 3, 0, 0, 0] })
  expect ledger.purses[1] == [1, 3, 0, 0, 0] and ledger.purses[2] == [0, 0, 1, 0, 0]
}
