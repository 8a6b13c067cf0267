# The Dragon's Small Change

This is a game about an island kingdom that is rich, and keeps running out of pennies. Its coins are
worth 1, 3, 10, 30 and 100. At every sale, buyer and seller work out a payment from the coins that
they hold, so copper drifts to the villages and gold to the great markets. Customers who can't get
change turn gray and queue. You draw the roads, and send the dragon's coin carts from its Hoard to
the towns that need change.

Every two minutes a town holds a fair, and the Crown judges it. A fair that serves enough visitors
and keeps few people waiting earns a charter, and any other earns a rebuke. **Seven charters win the
game, and three rebukes lose it.**

## Starting it

Run this in the project's folder, and open http://127.0.0.1:8080 in a browser that has WebGPU.

    stet run

## The first minute

1. Press **Pause,** at the top right. Silkmere's sign says that people are waiting there, and no
   road leads to it from the Hoard.
2. **Drag straight from the Hoard to Silkmere.** That builds a road, which takes about 55 of your 78
   leagues of paving.
3. Choose the **Azure** cart below the map, **tap Silkmere,** and press **Done.** The cart's button
   now says "To Silkmere".
4. Press **Play.** Within ten seconds the cart is "Changing coins", and the queue shrinks.
5. When the game is 50 seconds old, the purple bulletin below the map announces a fair. Tap the town
   that it names, and press **Send every cart to the fair.**

From then on, the steward's line below the map suggests what to do next.

## The controls

- Drag from one place to another to draw a road.
- Choose a cart, and then tap a town to add or drop that stop, or drag through towns to replace its
  round. Press Done or Escape to put the cart down.
- Wake the dragon, and then tap a town or drag to it.
- Tap a place to open its card, which shows its coins and latest sales, and builds or takes up its
  roads.
- Drag the land to pan, and use the wheel or a pinch to zoom.
- With a keyboard, Enter on a place's name taps it. On the map the arrows pan, and +, - and 0 zoom.

## The rules

### Coins and sales

- Every payment minus its change equals the price exactly, whether a customer buys or a stall buys
  produce. Just those coins move, between that customer's purse and that stall's till.
- A sale fails for lack of change only when no combination of the two purses works, and then no coin
  moves. That holds as a customer joins a queue, and again as they give up. A sale that the buyer
  can't afford starts no queue, and doesn't count as giving up.
- The number of coins of each size never changes.
- Each purse belongs to just one stall, person, cart or dragon, or is the Hoard's. Each person, cart
  and dragon moves coins only in its own purse, the tills and the Hoard. Your orders move none.
- A purse's worth changes only by the prices of the sales that are reported. Changing money swaps
  equal values, so the dragon gains and loses nothing.
- A shopper sets out for something that they can afford, at a price that its town is asking then,
  which is a fair's price while its fair is open. They keep that price even if a fair opens or ends
  on their way.

### Roads and renown

- Trade between towns earns renown, which brings new ranks with more paving and more carts. Renown
  is only lost when a customer gives up, and a rank is never lost.
- A road takes as many leagues as its line is long, and the roads never add up to more than your
  rank's paving. A road is refused only if it would go over that, leads back to where it began, or
  joins two places that already have one.

### Carts and the dragon

- A round has up to four towns, and none of them twice. A drag gives the first four that it meets.
- On each lap, a cart calls once at each stop that it can reach, in order, and then goes home to the
  Hoard. If it's cut off from the Hoard, it starts again from the first of those stops. At its only
  one, it changes coins once, and waits. If roads lead home again, it finishes its lap first.
- At a stop, a cart brings each till up to its float, which is the change that a stall likes to
  keep, and takes its spare pennies and bits. The Hoard's pennies run out unless a cart calls at a
  village. A cart makes up its load whenever it leaves the Hoard.
- The dragon flies change to any one town, with no need of a road, and then naps for a minute.

### Fairs and charters

- A fair is announced 25 seconds before it opens, and is open for 45. Until the game is decided, no
  fair is put off, and each gets one verdict before the next is announced.
- **The host** is drawn from the towns that have a road and no charter, or if there are none, from
  all that have no charter.
- **A fairgoer** is someone who sets out to buy in the host town while its fair is open. Each trip
  counts separately, even if the fair closes or the road is taken up on the way. Sellers don't
  count.
- **Visitors served** are fairgoers from another town whose sale went through. **Kept waiting** are
  fairgoers from anywhere who joined a queue, whatever came of it.
- **The verdict** comes once the fair has closed and its last fairgoer has been served or given up,
  or 30 seconds after closing if that's sooner. Nothing later counts.
- **The terms** of the first charter are at least 25 visitors served, and at most 12 kept waiting.
  Each charter raises the first by 5 and lowers the second by 2. Meeting both gives the host its
  charter, and a banner. Otherwise you get one rebuke, and the town may host again.
- **At the end** the game pauses, and lists its fairs. "New game" starts again without asking. "Play
  on" carries on with fairs that aren't judged, in any town that has a road, and the result stands.
  Escape is no answer. Both buttons are disabled for two real seconds whenever the ending opens, and
  ignore a press that began before then.

### Sending every cart to the fair

The host's card has this button from a fair's announcement until it closes. It works once for each
fair, judged or not, paused or not, and then reads "Carts sent".

- It puts the host at the front of the round of each cart that's been earned by then, followed by
  the first three of the round's other towns. It builds no road and wakes no dragon.
- The host is the next town where each cart changes coins, if roads lead there, even if it has just
  done so. It then calls at the stops that it hasn't yet made on this lap.
- When the fair closes, each round goes back to what it was, with any town that it did without, and
  its cart carries on from where it is.
- A round that you have changed since the press stays as you left it, even if you changed it back. A
  tap that's refused is no change, and nor is a drag that draws the same round.

### Taps and drags

- Any point of a sign, its count included, means that sign's place, at every size and zoom. Where a
  sign overlaps a square or another sign, the one on top counts.
- A square also takes in a narrow margin, and a patch between it and its sign. Those don't cover all
  of the coins that are stacked there, so a click near the top of Saltmarket's pennies opens no
  card.
- A press on a place is a tap on it if it never moves more than 12 pixels from where it began, or
  never leaves that place's sign and square. Any other drag that meets no second place gives no
  order, with any tool.

### What the page shows

- The roads glitter with the metals that move along them.
- The bulletin always has the charters and the rebukes. It gives the goal, and then follows each
  fair from its announcement to its verdict, which stays until the next is announced.
- From announcement to closing, the steward says to build a road if the host has none to another
  town, or has only one and needs more than 35 visitors. Otherwise it says to send the carts, until
  they're sent or the fair opens. Its line gives way to a chosen tool's hint.
- A cart's button says "To" the next place where it will stop, "Changing coins", "Idle", or "Waiting
  for a road". "No way to" names each stop that roads don't lead to from the cart, in order, and
  "Cut off from the Hoard" shows when none lead there. A cart that's on a road counts as being at
  the end that it's heading for.
- In a window that's under 1100 pixels wide or 450 high, the carts' buttons are brief. A warning
  sign marks a cart that lacks a road, and choosing a cart shows all of its status and round.
- Every window opens on the whole island. At 390 by 800, before any zoom, the signs are inside the
  window and off the squares.
- Down to 320 by 568, or 667 by 375, with a mouse or on a touch screen, the top bar, the bulletin
  and the carts' buttons can all be read at every rank, and the map has at least half of the
  window's height. The map doesn't move as their words change. The button that sends the carts stays
  in view however its card is scrolled.

### Saving

- The game saves itself in the browser after each order and each verdict, on pausing, and at least
  every five real seconds of play. If the browser won't save, play goes on, and you're told once.
- Opening the page brings back the latest save, paused, with a line that says so. No time has
  passed, and it plays on just as it would have, even in mid-fair. An ending comes back until it's
  answered. The zoom and the chosen tool aren't kept.
- The top bar's "New game" asks first, and then replaces the game and its save with the opening,
  which plays at once.
- A save that can't be read, or that breaks the kingdom's rules, is refused whole. You're told, and
  get a new game, whose first save replaces it.
- A save from before there were charters opens with none, and no rebukes, and a fair that's already
  announced or open in it isn't judged. In one from before carts could be sent, they haven't been.
- There's one save for all tabs. Each tab plays its own game, and the last to save wins. A tab whose
  game hasn't changed since it last loaded or saved doesn't save.

## What is proved, and what is only tested

The proofs hold so long as the game doesn't panic or hang, and nothing proves that it never does. It
checks as it runs that a sale names two different purses that exist, that someone who is queueing is
in the queue, and that a drawn round has neither the Hoard nor a town twice. A test gives it random
orders.

**Coins and sales.** Every rule under that heading is proved. It's only tested that a customer gets
to the stall, asks again within a second of change arriving, and gives up after 16 seconds, and that
each queue has just those who are waiting there. So are which stall a customer chooses, what's asked
for produce, and that a payment uses the fewest coins.

**Roads and renown.** The limit on paving, the reasons for refusing a road, and what can lose renown
or a rank are proved. A road's length, how much renown a sale is worth and which rank that earns are
only tested.

**Carts and the dragon.** The limits on a round are proved, and so is the round that a list of towns
gives. As a cart drives, it's proved that its lap leaves out no stop in reach. Each call that it
counts is at the first such stop that's still owed one, and the lap only ends when none is left. The
next lap owes a call to every such stop, unless the cart's last call was at the first. It's only
tested that it keeps moving, changes coins at each call and goes home. So are its route, its swaps,
what an order does to its lap, and the dragon's flight.

**Fairs and charters.** It's proved that no fair gets a verdict before it closes, and that the
verdict is a charter exactly when the counts meet both terms. A charter is never lost. A game is
decided within nine verdicts, as won or lost and never both, and has no verdict after that. Judging
moves no coin, and your orders change no count and no verdict.

More is proved of the code that schedules, counts and judges fairs. Until the game is decided, it
puts off no fair, picks a host that has no charter, starts both counts at zero, and gives exactly
one verdict on them. It records a trip for exactly each fairgoer, which only what happens on that
trip changes, and which adds at most one to each count. That the game runs this code at every step,
and for every person, is only tested, against a plain model of whole games.

The fairs' timing, the 30 seconds' wait, the choice of a host with a road and the fairs after the
end are only tested. Tests also show that judging changes no sale and no renown, that an idle player
loses, and that one who prepares wins.

**Sending every cart.** It's proved when the button works, which round it gives each cart, and that
it leaves the roads, the dragon and the unearned carts alone. It's proved which orders count as a
change, that every other round goes back exactly at closing, and that time changes a round in no
other way. Where a sent cart next changes coins is only tested.

**Taps and drags** are only tested, including which towns a drag meets. Tests try drawn points of
the signs and squares in four windows and at three zooms, and each gesture with each tool.

**What the page shows.** It's proved which stops a cart has no way to and when it's cut off. It's
also proved that it's never said to be going somewhere that it can't reach, or to be waiting while
it could reach another stop or the Hoard. The words on its button, that it does what they say, and
all else that's shown are only tested. Page tests play by mouse, finger and keyboard, read the text,
measure the layout in twenty windows, and look in the picture. One of them plays the first minute
above. Tests say where sheep, boats and new houses go, but don't look for them in the picture.

**Saving.** A save is checked each time it's loaded. That covers the number of each coin, whose
purse is whose, the dragon's wealth, the paving and the roads' lengths, the queues, prices and
receipts, where the carts, the dragon and the fairgoers are, the rounds of sent carts, and that each
verdict follows from its counts. The other rules of saving are only tested, as is that a true save
is never refused.

## Limits

- The game plays on behind "Start a new game?".
- The dragon flies even with no pennies or bits.
- A very quick drag can miss a town on its way.
- A cart or the dragon leaves no till under half its float of a coin that it could sell there for a
  handful of others, but it doesn't look for larger swaps than that.
- A forged save that passes all of the checks is accepted.
- Only Chromium has been tried, and touch has only been emulated.

## The code

In site/src, money/ has the coins and their rules, realm/ the kingdom, art/ the shaders, and page/
the controls. There are no images. `stet prove` proves the claims, and `stet test` runs the tests,
which takes a quarter of an hour or more. The page's tests are at the top of site/src, and share
playing.tests. Any test can start from a kingdom in realm/setups.tests.

The page uses Stet's look, icons, toasts, menus, dialog, gestures and the rules of extra/zoomable.
It leaves the `Zoomable` view, since a drag here may draw, widgets/shortcuts, since its only
shortcut is Escape, and `storage.slot`, which would follow other tabs' saves. It also leaves
extra/data_table, since the ending's nine rows are never sorted, and it would add 28 KB to the
download.

A save is the `Kingdom` as JSON, and saved/ records its types. The `is_sound` methods judge a save
by today's places, prices, timings and terms, so changing those can get players' saves refused.
