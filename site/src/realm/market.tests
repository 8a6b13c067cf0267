// Silkmere's only stall has purse 1, and its customer has purse 2.
fn one_stall(till: Purse, customer: Purse) -> Market {
  Market { ledger: Ledger([till, customer]), stalls: [Stall { town: :silkmere, slot: 0, till: 1 }] }
}

test "a customer pays the stall for goods" {
  var market = one_stall([0, 1, 0, 0, 0], [0, 0, 0, 0, 1])
  errand = Errand { customer: 2, home: :barleywick, stall: 0, price: 97 }
  payment = Payment { paid: [0, 0, 0, 0, 1], change: [0, 1, 0, 0, 0] }
  expect market.try_sale(errand, vec2(5, 6)) == :sold(payment)
  expect market.ledger.purses[1] == [0, 0, 0, 0, 1] and market.ledger.purses[2] == [0, 1, 0, 0, 0]
  expect market.news == [News.sold(Sale { town: :silkmere, errand, payment }, vec2(5, 6))]
}

test "a stall pays the whole price for produce" {
  var market = one_stall([0, 0, 0, 0, 2], [0, 0, 2, 2, 0])
  errand = Errand { customer: 2, home: :barleywick, stall: 0, price: 130, is_selling: true }
  expect market.try_sale(errand, vec2(5, 6))
    == :sold(Payment { paid: [0, 0, 0, 0, 2], change: [0, 0, 1, 2, 0] })
  expect market.ledger.purses[1] == [0, 0, 1, 2, 0] and market.ledger.purses[2] == [0, 0, 1, 0, 2]
}
