import ../money/coins { penny }
import ../money/ledger { Ledger }
import ./market { Stall }

test "a dragon that came home to an empty hoard takes the pennies that have come in since" {
  var towns = Market {
    ledger: Ledger([[0, 0, 24, 10, 1], [0, 0, 6, 3, 4]]),
    stalls: [Stall { town: :silkmere, slot: 0, till: 2 }],
  }

  var dragon = Dragon(1)
  expect dragon.send(:silkmere)
  for _ in 0..50 { dragon.step(0.1, edit towns) }
  expect dragon.doing == :hovering and towns.coins_in(:silkmere)[penny] >= 12
}
