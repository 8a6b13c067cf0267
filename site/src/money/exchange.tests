const pair = Parties { buyer: 1, seller: 2 }

test "a till that has only gold gets the small coins that it wants" {
  var book = Ledger([[0, 0, 0, 0, 3], [50, 30, 20, 10, 0]])
  _ = top_up(edit book, pair, [12, 6, 4, 2, 0], coins.empty)
  till = book.purses[1]
  expect till[0] >= 12 and till[1] >= 6 and till[2] >= 4 and till[3] >= 2
  expect coins.value(till) == 300
}

test "the seller keeps what it needs" {
  var book = Ledger([[0, 0, 5, 0, 0], [25, 0, 0, 0, 0]])
  _ = top_up(edit book, pair, [50, 0, 0, 0, 0], [12, 0, 0, 0, 0])
  expect book.purses[1] == [10, 0, 4, 0, 0] and book.purses[2] == [15, 0, 1, 0, 0]
}

test "a till that lacks nothing makes no swap" {
  var book = Ledger([[12, 6, 4, 2, 1], [50, 30, 20, 10, 0]])
  expect top_up(edit book, pair, [12, 6, 4, 2, 0], coins.empty).is_empty()
}
