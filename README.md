# The Dragon's Small Change

An island kingdom that is rich, and keeps running out of pennies. Its coins are worth 1, 3, 10, 30
and 100. At every sale, buyer and seller work out a payment from what they hold, so copper drifts to
the villages and gold to the great markets. Roads glitter with the metals that move along them, and
customers who can't get change turn gray and queue.

    stet run    # serves it at http://127.0.0.1:8080, for a browser with WebGPU

- **Drag from one place to another** to draw a road.
- **Choose a cart, and drag through towns or tap them** to set its round. It swaps small coins for
  large ones of equal value. The hoard's pennies run out, so fetch them back from the villages.
- **Wake the dragon** to fly change to one town, as when a fair is coming.
- **Tap a place** to see its coins and latest sales, or to take up a road. Drag the land to pan,
  and use the wheel or a pinch to zoom.

Trade between towns earns renown, which brings more paving and more carts. Nothing is saved.

## Its rules

These are proved, of calls that return:

- Every payment minus its change equals the price exactly. Both purses change by that much, and no
  other purse changes.
- A sale fails for lack of change only when no combination of the two purses works. No coin moves.
- The number of coins of each size never changes.
- Changing money leaves every purse worth just what it was.

Only the ledger can move a coin. These are only tested: that a payment uses the fewest coins, that
the right purses and prices reach the ledger, which swaps a cart chooses, and routes, queues, fairs
and ranks. Page tests read the page's text, and look in the picture for land, roads, glitter, towns,
coin stacks, queues, a cart, the dragon and the night. Tossed coins, maypoles, fireworks, sheep and
boats have no test of their own, and nor have panning and pinching.

## The code

In site/src, money/ has the coins and their rules, realm/ the kingdom, art/ the shaders, and page/
the controls. There are no images. The page uses Stet's look, icons, toasts, gestures and the rules
of extra/zoomable. It leaves the `Zoomable` view, since a drag here may draw, and widgets/shortcuts,
since its only shortcut is Escape.
