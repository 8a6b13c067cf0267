# Reviews

The four bugs below have since been fixed, and so has the tap that answered the ending. The owner
has let the other choices stand, and README.md gives them as rules or limits.

## 2027-01-09, of e4ea0a5

### Bugs

1. **A tap on a town's name often misses it, and can give the order to another town.** A name is
   there to be tapped or drawn from (page/signs.stet says so), and any part of it should mean its
   own town, as its middle does when there's no queue.
   - Open a new game at 1280 by 720, and pause. Silkmere's sign reads "Silkmere 9 waiting". Click
     the "Sil", at (375, 262). No card opens, though one does for the "re". The first third or so
     of the name is dead for each town that has a queue, and so for the towns that most need help.
   - With Azure or the dragon chosen, that click puts the tool down and gives no order. A road
     that's dragged from the Hoard and let go there isn't built. Nothing is said in either case.
   - At 667 by 375 on a touch screen, pause a new game after 52 seconds, when a sign reads
     "Saltmarket 2 waiting". Wake the dragon, and tap the lower half of the "Sa", at (404, 201).
     **The dragon flies to Eelmarsh,** can't be called back, and then naps for a minute. In that
     window none of seven taps along the middle of "Silkmere" opened its card.
   - At 390 by 800 and 320 by 568, both ends of every name are dead, with a queue or without.

2. **On a touch screen, the top bar doesn't fit the smallest windows that README.md promises.** It
   does fit with a mouse, which is how the tests measure these windows. Both faults are small.
   - At 320 by 568, in a new game, "78 leagues of paving" takes four lines. The renown bar runs
     through the number, and the map cuts off most of "paving". The speed buttons cover the rest of
     the bar. All of it should be readable.
   - At 667 by 375, as Warden of the Tills or Master of the Mint, the map is 186 pixels high.
     README.md promises half of the window's height, which is 187.5.

### For the owner to decide

README.md gives the first three as rules. Each was tried, and can cost a player something.

- **A full round loses a town to the fair, without a word.** Give Crimson Highcrown → Eelmarsh →
  Silkmere → Ewesdale, and send every cart to Applegarth. Ewesdale goes, though the ticket says that
  the round's own towns follow the host. Tap Eelmarsh off, and Ewesdale doesn't come back at closing.
- **A save that's refused is overwritten within five seconds,** since the new game plays at once.
  README.md says that changing a price, a timing or a term can get true saves refused. After such a
  release, players' games would be gone before it could be mended.
- **Play in a forgotten tab replaces a later game,** with no warning. One second of it took the
  save from 177 renown to 1.
- **The game plays on behind "Start a new game?".** Left there on Fast, it was lost before "Keep
  this game" was pressed.

### What was tried

The built page, in Chromium, by mouse and by an emulated touch screen. No other browser was tried.

- Two games of nearly three hours each in the game's time, with random orders and uneven frames,
  138 presses of "Send every cart" and 163 reloads. A separate script checked the number of each
  coin, the dragon's wealth, receipts, rulings, the dock's warnings, and the rounds at each press
  and closing. All held, nothing panicked, and no true save was refused.
- Saves that were empty, cut short or doubled, or had an extra penny, a shared purse, a stop twice
  or a false record of sent carts. All were refused. A road of 803 leagues made a save of 1 MB, which
  came back. Full storage gave one warning.
- A double click on "Take up the road", Escape in mid-drag, a drag let go over the dock, and an
  ending of nine fairs on a phone. None went wrong.
- A brute-force search of both purses, for 502 customers who joined a queue and 128 who left one
  unserved. None of them could have settled.

## 2027-01-09, of a906129

A second look at the same code, in places that the review above left. Its findings stay open.

### Bugs

1. **A cart that's cut off from the Hoard skips stops, if it can reach three or four.** README.md
   says that it "goes round the stops that it can reach". It should call at each once a lap, in the
   order that its button and its dotted line show.
   - Pause a new game after a second. Tap Applegarth and Eelmarsh onto Crimson's round, take up the
     road from the Hoard to Highcrown, and play. The button reads Highcrown → Applegarth → Eelmarsh.
     After one true lap, the cart changes coins at **Highcrown, Applegarth, Highcrown, Eelmarsh,**
     over and over. It never goes from Applegarth to Eelmarsh again, even if a road joins them.
   - Instead, give it Highcrown → Silkmere → Barleywick → Applegarth. Take up the same road, and
     build Highcrown to Silkmere and Barleywick to Applegarth, which makes a ring. The first lap
     takes 33 seconds. From then on, **Applegarth and Barleywick are each left out of every other
     lap,** and wait 61 seconds between calls, though a fair is open for only 45. The map still
     shows the ring, and there's no "No way to".

2. **A click that slips on a town's name can wipe a cart's whole round.** A tap adds or drops one
   stop, and a press that hasn't left its place is "only a tap that has slipped" (page/sketch.stet).
   This may share a cause with the first bug of the review above, but it needs no queue.
   - Pause a new game at 1280 by 720. Choose Crimson, and tap Applegarth. Press on the end of
     "Eelmarsh", at (815, 515), and let go 9 pixels to the right, still on its sign. The round should
     be Highcrown → Applegarth → Eelmarsh. **It's Eelmarsh alone,** and nothing is said. If the carts
     had been sent to a fair, the old round doesn't come back at closing either.

### For the owner to decide

- **A tap that's meant for the map can answer the ending, and erase the game.** The ending opens
  by itself in mid-play, and its "New game" works at once and doesn't ask again, as README.md says.
  At 1280 by 720, with five fairs listed, that button covers the east side of Eelmarsh. A click at
  (845, 455), which otherwise opens Eelmarsh's card, came just after the verdict. The list of fairs
  and the save, with 1,720 renown, were gone.
- **The dragon "Flies change to any town" even when it has no pennies and no bits.** Build the
  Hoard's road to Silkmere, put Azure there, and send the dragon to Highcrown every 75 seconds. From
  the fifth flight on, it took off with neither. README.md says that the hoard's pennies run out,
  and the steward says so between fairs, but nothing warns of it as the dragon is woken.
- **A very quick drag can leave a town off a round.** A straight line from Applegarth to Ewesdale
  took in Highcrown when it came as 30 pointer moves, and missed it when it came as three. That
  would take a flick, or a slow screen.

### What was tried

The built page, in Chromium, by mouse, keyboard and an emulated touch screen. None of these went
wrong.

- Sixteen saves that were written by real builds from before charters and before the button. All
  opened. In the eight that had a fair, the carts were sent, and after a reload their rounds went
  back.
- Escape four times at the ending, and an ending that opens in mid-drag or over a menu. Quick double
  taps on "Take up the road", a pinch on two towns with the dragon chosen, a cancelled touch, and a
  right click in mid-drag. A resize while zoomed, a window that leaves the map no height, and a
  browser that forbids storage.
- In tests that aren't committed, 30 games of random roads and rounds. All 461 sent carts that next
  changed coins during the fair, with a way to the host, did so there. All 1,627 calls were where
  the cart had said that it was going.
- Twelve games of 40 minutes, at 30 steps a second, by a player who just does what the steward says.
  The steward never got stuck on one piece of advice, and no save was refused. That player won 11,
  and never woke the dragon.
