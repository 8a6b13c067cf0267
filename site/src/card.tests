// A place's card.
import shading { vec2 }
import test_tabs { css, wait }
import ./art/stalls
import ./money/coins
import ./playing { Pointer, open_game, open_on_a_desktop, pixel_of, tap }

// `playing.open_game` says why these tests set a time limit.
with test_tabs

test "a place's card counts its coins, and can take up its roads" {
  set_time_limit(12m)
  tab = open_game()
  tap(tab, :hoard)
  expect tab.texts(css(".holding span"))
    == ["260 pennies", "186 bits", "226 groats", "189 marks", "143 crowns"]
  expect tab.is_visible("23,048 pence")
  tab.click("Take up the road to Highcrown")
  expect tab.is_visible("118 leagues of paving") and tab.is_visible("Cut off from the Hoard")
}

// What a sum such as "1×30 + 2×1" comes to.
fn total_of(sum: Str) -> Int {
  if sum == "none" { return 0 }
  sum.split_text(" + ").list().sum(term => {
    (count, some(worth)) = term.cut_text("×") else panic("a term has a count and a worth")
    (count.to_int() else panic("no count")) * (worth.to_int() else panic("no worth"))
  })
}

test "on each receipt of a town's card, the payment minus its change is the price" {
  set_time_limit(12m)
  tab = open_game()
  wait(10s)
  tab.click("Pause")
  tap(tab, :highcrown)
  receipts = tab.texts(css(".receipt"))
  expect receipts.size == 3 and receipts.any(receipt => not receipt.ends_with("change none"))
  for receipt in receipts {
    (price, some(sums)) = receipt.cut_text(": paid ") else panic("nothing was paid")
    (paid, some(change)) = sums.cut_text(", change ") else panic("there's no word of change")
    expect price.cut(' ').0.to_int() == total_of(paid) - total_of(change)
  }
}

test "a click at the foot of Saltmarket's pennies opens its card, but one near their top doesn't" {
  set_time_limit(12m)
  tab = open_on_a_desktop()
  foot = stalls.stack_at(:saltmarket, coins.penny)
  for (height, cards) in [(1.5, 0), (0.0, 1)] {
    Pointer.mouse.stroke(tab, [pixel_of(tab, foot - vec2(0, F32(height)))])
    expect tab.count(css(".place-card")) == cards
  }
}

test "a card marks just the coins that its town is short of" {
  set_time_limit(12m)
  tab = open_on_a_desktop()
  tap(tab, :silkmere)
  expect tab.texts(css(".holding > :not(b)"))
    == ["6 pennies", "short", "0 bits", "short", "10 groats", "23 marks", "25 crowns"]
  tap(tab, :saltmarket)
  expect tab.has_text(css(".place-card h2"), "Saltmarket") and tab.count(css(".holding small")) == 0
}
