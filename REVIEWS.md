# Reviews

## 2027-01-09, of e4ea0a5

### Bugs

1. **A tap on a town's name often misses it, and can give the order to another town.** A name is
   there to be tapped or drawn from (page/signs.stet says so), and any part of it should mean its
   own town, as its middle does when there's no queue.
   - Open a new game at 1280 by 720, and pause. Silkmere's sign reads "Silkmere 9 waiting". Click
     the "Sil", at (375, 262). No card opens, though one does for the "re". The first third or so
     of the name is dead for each town that has a queue, and so for the towns that most need help.
   - With Azure or the dragon chosen, that click puts the tool down and gives no order. A road
     that's dragged from the Hoard and let go there isn't built. Nothing is said in either case.
   - At 667 by 375 on a touch screen, pause a new game after 52 seconds, when a sign reads
     "Saltmarket 2 waiting". Wake the dragon, and tap the lower half of the "Sa", at (404, 201).
     **The dragon flies to Eelmarsh,** can't be called back, and then naps for a minute. In that
     window none of seven taps along the middle of "Silkmere" opened its card.
   - At 390 by 800 and 320 by 568, both ends of every name are dead, with a queue or without.

2. **On a touch screen, the top bar doesn't fit the smallest windows that README.md promises.** It
   does fit with a mouse, which is how the tests measure these windows. Both faults are small.
   - At 320 by 568, in a new game, "78 leagues of paving" takes four lines. The renown bar runs
     through the number, and the map cuts off most of "paving". The speed buttons cover the rest of
     the bar. All of it should be readable.
   - At 667 by 375, as Warden of the Tills or Master of the Mint, the map is 186 pixels high.
     README.md promises half of the window's height, which is 187.5.

### For the owner to decide

README.md gives the first three as rules. Each was tried, and can cost a player something.

- **A full round loses a town to the fair, without a word.** Give Crimson Highcrown → Eelmarsh →
  Silkmere → Ewesdale, and send every cart to Applegarth. Ewesdale goes, though the ticket says that
  the round's own towns follow the host. Tap Eelmarsh off, and Ewesdale doesn't come back at closing.
- **A save that's refused is overwritten within five seconds,** since the new game plays at once.
  README.md says that changing a price, a timing or a term can get true saves refused. After such a
  release, players' games would be gone before it could be mended.
- **Play in a forgotten tab replaces a later game,** with no warning. One second of it took the
  save from 177 renown to 1.
- **The game plays on behind "Start a new game?".** Left there on Fast, it was lost before "Keep
  this game" was pressed.

### What was tried

The built page, in Chromium, by mouse and by an emulated touch screen. No other browser was tried.

- Two games of nearly three hours each in the game's time, with random orders and uneven frames,
  138 presses of "Send every cart" and 163 reloads. A separate script checked the number of each
  coin, the dragon's wealth, receipts, rulings, the dock's warnings, and the rounds at each press
  and closing. All held, nothing panicked, and no true save was refused.
- Saves that were empty, cut short or doubled, or had an extra penny, a shared purse, a stop twice
  or a false record of sent carts. All were refused. A road of 803 leagues made a save of 1 MB, which
  came back. Full storage gave one warning.
- A double click on "Take up the road", Escape in mid-drag, a drag let go over the dock, and an
  ending of nine fairs on a phone. None went wrong.
- A brute-force search of both purses, for 502 customers who joined a queue and 128 who left one
  unserved. None of them could have settled.
