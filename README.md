# The Dragon's Small Change

An island kingdom that is rich, and keeps running out of pennies. Its coins are worth 1, 3, 10, 30
and 100. At every sale, buyer and seller work out a payment from what they hold, so copper drifts to
the villages and gold to the great markets. Roads glitter with the metals that move along them, and
customers who can't get change turn gray and queue.

    stet run    # serves it at http://127.0.0.1:8080, for a browser with WebGPU

- **Drag from one place to another** to draw a road.
- **Choose a cart, and drag through towns or tap them** to set its round. It swaps small coins for
  large ones of equal value. The hoard's pennies run out, so put a village on a round, and the cart
  brings its spare pennies and bits home. A cart that's cut off from the hoard calls once a lap at
  each stop that it can reach, in order, and then starts again from the first. At its only one, it
  changes coins once, and waits. If roads lead to the hoard again, it finishes its lap and goes
  home.
- **Wake the dragon, and tap a town or drag to it,** to fly change there, as when a fair is coming.
- **Tap a place** to see its coins and latest sales, or to build or take up a road. Drag the land to
  pan, and use the wheel or a pinch to zoom.
- **With a keyboard,** Enter on a place's name taps it. On the map, the arrows pan, and +, - and 0
  zoom.

Any point of a sign, its count included, means that sign's place, for taps and drags, at every size
and zoom. Where a sign overlaps a square or another sign, the one on top counts. A square takes in a
narrow margin, and the coins that are stacked below it.

A press on a place is a tap on it if it never moves more than 12 pixels from where it began, or
never leaves that place's sign and square. Any other drag that meets no second place gives no order,
with any tool. So a tap never replaces a whole round.

Trade between towns earns renown, which brings more paving and more carts. A shopper keeps the price
that they set out with, even if a fair opens or ends on their way.

## Royal charters

The Crown judges each fair. Seven charters win the game, and three rebukes lose it.

- **A fairgoer** sets out to buy in the host town while its fair is open. Each trip counts
  separately, even if the fair closes or the road is taken up on the way. Sellers don't count.
- **Visitors served** are fairgoers from another town whose sale went through. **Kept waiting** are
  fairgoers from anywhere who joined a queue, whatever came of it.
- **The verdict** comes once the fair has closed and its last fairgoer has been served or given up,
  or 30 seconds after closing if that's sooner. Nothing later counts.
- **The terms** of the first charter are at least 25 visitors served, and at most 12 kept waiting.
  Each charter raises the first by 5 and lowers the second by 2. Meeting both gives the host its
  charter, and a banner. Otherwise you get one rebuke, and the town may host again.
- **The host** is drawn from the towns that have a road and no charter, or if there are none, from
  all that have no charter.
- From announcement to closing, the steward says to build a road if the host has none to another
  town, or has only one and needs more than 35 visitors.
- **At the end** the game pauses, and lists its fairs. "New game" starts again. "Play on" carries on
  with fairs that aren't judged, in any town that has a road, and the result stands.

The purple bulletin under the map always has the charters and the rebukes. It gives the goal, and
then follows each fair from its announcement to its verdict, which stays until the next is
announced. It fits in the same windows as the dock, and never moves the map. The steward's line
gives way to a chosen tool's hint, but the bulletin doesn't.

Whenever the ending opens, both of its buttons are disabled for two real seconds, and a press that
began before they were enabled answers nothing. Its "New game" doesn't ask again, and Escape doesn't
answer it.

Every window opens on the whole island. At 390 by 800, before any zoom, the signs are inside the
window and off the squares.

## Sending every cart to the fair

From a fair's announcement until it closes, its host's card has a button, **Send every cart to the
fair**, which stays in view however the card is scrolled. It works once for each fair, judged or
not, paused or not, and then reads "Carts sent". Until then the steward points to it while the fair
is announced, unless there's a road to ask for.

- It puts the host at the front of the round of each cart that's been earned by then, and builds no
  road and wakes no dragon. A host that's on a round already moves to the front.
- **A round still has up to four towns.** A full one that lacks the host does without its last town.
- The host is the next town where each cart changes coins, if roads lead there, even if it has just
  done so. It then calls at the stops that it hasn't yet made on this lap. As ever, it makes up its
  load if it passes through the hoard.
- **When the fair closes, each round goes back** to what it was, with any town that it did without,
  and its cart carries on from where it is.
- A round that the player has changed since the press stays as they left it, even if they changed it
  back. A tap that's refused is no change, and nor is a drag that draws the same round.

## The dock

A cart's button always says what it's doing: "To" the next place where it will stop, "Changing
coins", "Idle", or "Waiting for a road". "No way to" names each stop that roads don't lead to from
the cart, and "Cut off from the Hoard" shows when none lead there. A cart that's on a road counts as
being at the end that it's heading for.

In a window that's under 1100 pixels wide or 450 high, the buttons are brief. A warning sign marks a
cart that lacks a road, and choosing a cart shows all of its status and round. The dock's height
doesn't follow its words, and the map has at least half of the window's, down to 320 by 568, or 667
by 375. In those windows all of the top bar can be read, at every rank. What's said here of the
layout holds with a mouse and on a touch screen.

## Saving

- The game saves itself in the browser after each order and each verdict, on pausing, and at least
  every five real seconds of play.
- Opening the page brings back the latest save, paused, with a line that says so. No time has
  passed, and it plays on just as it would have. The zoom and the chosen tool aren't kept.
- **New game** asks first, and then replaces the game and its save with the opening, which plays at
  once.
- A save that can't be read, or that breaks the kingdom's rules, is refused whole. You're told, and
  get a new game, whose first save replaces it.
- A save keeps the verdicts and the fairgoers so far, and an ending comes back until it's answered.
  It's refused if its charters or rebukes don't follow from its fairs' counts.
- A save from before there were charters opens with none, and no rebukes. A fair that's already
  announced or open in it isn't judged.
- A save keeps whether the carts were sent, and the rounds that they go back to. In one from before
  there was a button, they haven't been sent.
- If the browser won't save, play goes on, and you're told once.
- **There's one save for all tabs.** Each tab plays its own game, and the last to save wins. A tab
  whose game hasn't changed since it last loaded or saved doesn't save.

## Limits

- The game plays on behind "Start a new game?".
- The dragon flies even with no pennies or bits.
- A very quick drag can miss a town on its way.

## Its rules

These are proved, so long as the game doesn't panic or hang:

- **Every payment minus its change equals the price exactly,** whether a customer buys or a stall
  buys produce. Just those coins cross the counter, between that customer's purse and that stall's
  till. A purse's worth changes only by the prices of the sales that are reported.
- **A sale fails for lack of change only when no combination of the two purses works,** and then no
  coin moves. That holds as a customer joins a queue, and again as they give up. A sale that the
  buyer can't afford starts no queue, and doesn't count as giving up.
- **The number of coins of each size never changes.**
- Each purse belongs to just one stall, person, cart or dragon, or is the hoard's. Each person, cart
  and dragon moves coins only in its own purse, the tills and the hoard. The player's orders move
  none.
- Changing money leaves every purse worth just what it was, so the dragon gains and loses nothing.
- A shopper sets out for something that they can afford, at a price that its town is asking then,
  which is a fair's price while its fair is open. They keep that price even if a fair opens or ends.
- The roads' leagues never add up to more than the rank's paving. A road is refused only if it would
  go over that, leads back to where it began, or joins two places that already have one.
- Renown is only lost when a customer gives up, and a rank is never lost.
- A cart has "no way to" exactly the stops that roads don't lead to from it, in its round's order.
  It's "cut off" exactly when none lead to the hoard. It's never said to be going somewhere that it
  can't reach, or to be waiting while it could reach another stop or the hoard.
- A round has up to four towns, and none of them twice.
- **As a cart drives, its lap leaves out no stop that it can reach.** Each call that it counts is at
  the first such stop that's still owed one, and the lap only ends when none is left. The next lap
  owes a call to every such stop, unless the cart's last call was at the first. That it keeps
  moving, changes coins at each call and goes home, and what an order does to its lap, are only
  tested.
- Sending every cart works once for each fair, from its announcement until it closes. Each earned
  cart's round becomes the host, and then the first three of its other towns, in order. The roads,
  the dragon and the carts that aren't yet earned don't change.
- **Once the fair has closed, a round that the player hasn't changed is exactly as it was before the
  press,** and one that they have changed is as they left it. Time changes a round in no other way.
  Which taps and drags count as a change is only tested.
- No fair gets a verdict before it closes. **It's a charter exactly when its counts meet both
  terms.** Judging moves no coin.
- **A charter is never lost. A game is decided within nine verdicts,** as won or lost and never
  both, and there's no verdict after that. The player's orders change no count and no verdict.

The next three are proved of the code that schedules, counts and judges fairs. That the game runs
that code at every step, and for every person, is only tested, against a plain model of whole games.

- Until the game is decided, a fair that's due is never put off, its host has no charter, and it's
  judged, with both counts starting at zero.
- **A judged fair gets exactly one verdict,** on its own counts, before another is announced.
- A trip is recorded exactly when someone sets out to buy at the open fair. Only what happens to
  them on that trip changes it, and it **adds at most one to each count.**

A save is checked each time it's loaded, for such rules as the number of each coin, whose purse is
whose, and the paving. That also checks the dragon's wealth, the roads' lengths, the queues, prices
and receipts, where the carts and the dragon are, that a sent cart's round follows from the one that
it goes back to, that each verdict follows from its counts, and that each fairgoer is on their way.
A forged save that passes all of these is accepted.

The proofs stop short of these, which are only tested:

- That a customer gets to the stall, asks again within a second of change arriving, and gives up
  after 16 seconds, and that each queue has just those who are waiting there.
- Which stall a customer chooses, what's asked for produce, and that a payment uses the fewest
  coins.
- Which swaps a changer makes. It brings a till up to its float, takes the pennies beyond that, and
  makes up its load as it leaves the hoard. It leaves no till under half its float of a coin that it
  could sell there for a handful of others, but it doesn't look for larger swaps than that.
- The carts' routes, the dragon's flight and the fairs' timing, and that a cart does what its button
  says. That a sent cart next changes coins at the host.
- That a game whose carts are never sent plays as it did before there was a button. Tests compare
  its trade and its save with those that the game gave then.
- That judging changes no sale and no renown. A test plays the same fair judged and unjudged.
- That a verdict waits 30 seconds at most, that a host with a road comes first, and that fairs after
  the end are as they used to be. That an idle player loses, and one who prepares wins.
- That a game comes back just as it was saved, with every coin in the same purse, and plays on the
  same. That a true save is never refused, even one from before charters, and when the page saves.
- That a road's leagues are the length of its line, which rank some renown earns, and how much
  renown a sale is worth.
- Which place a tap or a drag means, and which presses are taps. Tests try drawn points of the signs
  and squares in four windows and at three zooms, and drawn slips and stray drags with each tool.
- That the ending ignores a press that began too early, by mouse, finger or key.
- All that's shown, such as the words on a cart's button. Page tests read the page's text, add up
  its receipts, and draw, pan, zoom and pinch. They try each tool with each gesture, build roads by
  keyboard and take the GPU away. They measure the top bar, the dock, the bulletin, the host's
  button and the ending in twenty windows, and the signs at a phone's size, with a mouse and on a
  touch screen. They send the carts by mouse, finger and keyboard, reload, answer the ending, and
  play in two tabs at once. They look in the picture for land, roads, each metal's glitter, towns,
  coin stacks, queues, tossed coins, a cart, the dragon, a maypole, fireworks, banners and the
  night.

Nothing proves that the game never panics, or that its loops end. It checks as it runs that a sale
names two different purses that exist, and that someone who is queueing is in the queue. A test
gives it random orders. Tests say where sheep, boats and new houses go, but don't look for them in
the picture.

## The code

In site/src, money/ has the coins and their rules, realm/ the kingdom, art/ the shaders, and page/
the controls. There are no images. The page uses Stet's look, icons, toasts, menus, dialog,
data_table, gestures and the rules of extra/zoomable. It leaves the `Zoomable` view, since a drag
here may draw, widgets/shortcuts, since its only shortcut is Escape, and `storage.slot`, which would
follow other tabs' saves.

A save is the `Kingdom` as JSON, and saved/ records its types. The `is_sound` methods judge a save
by today's places, prices, timings and terms, so changing those can get players' saves refused.
