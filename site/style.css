@import "stet/look";
@palette { color: #e8b23a; gray: warm }

:root {
  --font-size: 14px;
  --font-heading: "Iowan Old Style", "Palatino Linotype", Palatino, Georgia, serif;
}

/* The parts follow the page from top to bottom. Each rule holds its own changes for other screens,
   and where several of those apply, the last wins. */

html, body { height: 100%; overflow: hidden; }

.game {
  display: flex; flex-direction: column; height: 100dvh;
  color: #f6ead0; background: #231912; font-variant-numeric: tabular-nums;

  /* These have room for the most that can be said, so the map stays still as the words change.
     The bulletin only has a row of its own in a narrow window. */
  --dock-height: 132px; --advice-height: 38px; --bulletin-height: 0px;
  @media (width < 1100px) { --dock-height: 66px; --advice-height: 56px; }
  @media (height < 450px) { --dock-height: 66px; }
  @media (width < 667px) { --bulletin-height: 52px; }
  @media (width <= 600px) { --dock-height: 126px; }

  /* On the smallest phones, this and a tighter bar and dock leave the map half of the height. */
  @media (width <= 600px) and (height < 640px) { --dock-height: 120px; --advice-height: 52px; --bulletin-height: 45px; }
}

.toasts { --toasts-inset: auto 1rem calc(var(--dock-height) + var(--advice-height) + var(--bulletin-height) + 1rem) auto; }

/* The top bar has one row, or two on a phone. A touch screen has larger buttons. They keep their
   size, and the rest of the bar makes room. */

.masthead {
  display: flex; align-items: center; gap: 4px 22px; padding: 7px 14px;
  @media (width < 1000px) { column-gap: 10px; }
  @media (width <= 600px) { display: grid; grid-template-columns: 1fr auto auto; column-gap: 4px; }
  @media (width <= 600px) and (height < 640px) { row-gap: 2px; padding-block: 2px; }
  @media (pointer: coarse) { font-size: 14px; }
  @media (pointer: coarse) and (width <= 700px) { column-gap: 4px; padding-inline: 8px; }

  > :not(.paving) { flex: none; }
  > button { @media (pointer: coarse) { padding-inline: 6px; } }
  .segmented { @media (pointer: coarse) { padding: 0; } }
  h1 {
    margin: 0; font-size: 21px; color: #ffd766;
    @media (width < 1000px) { display: none; }
  }
}

.standing {
  display: grid; grid-template-columns: auto auto; align-items: baseline; gap: 1px 10px;
  @media (width <= 600px) { grid-column: span 3; justify-self: start; }
  @media (pointer: coarse) and (width <= 700px) { margin-right: 4px; }

  > * { @media (pointer: coarse) { line-height: 16px; } }
  progress { grid-column: span 2; width: 100%; height: 5px; }
}

.paving {
  display: flex; align-items: center; gap: 6px; line-height: 1.1;
  @media (width <= 600px), (pointer: coarse) and (width <= 700px) { font-size: 12px; }

  svg { @media (pointer: coarse) and (width < 360px) { display: none; } }
}

/* The map, its signs and a place's card. */

.map { position: relative; flex: 1; min-height: 0; overflow: clip; background: #1c5578; }
.map canvas { position: absolute; width: 100%; height: 100%; touch-action: none; }
.map > .alert { position: absolute; top: 40%; left: 50%; translate: -50%; }

.sign {
  position: absolute; translate: -50% -20%; width: auto; min-height: 0; padding: 1px 9px;
  display: flex; align-items: center; gap: 6px; white-space: nowrap; pointer-events: none;
  font: 600 13px/1.4 var(--font-heading); color: #fff3d6; background: #2b1e14dd; border-radius: 10px;

  /* A queue goes under its town's name, where it can't reach the next square or the window's edge. */
  @media (width <= 600px) { translate: -50% -2px; flex-direction: column; gap: 0; padding: 0 4px; font-size: 11px; line-height: 14px; border-radius: 6px; }
}
.sign small {
  margin-right: -6px; padding: 0 6px; font: 600 11px/1.35 var(--font-sans); color: #1c1d20; background: #b9bcc4; border-radius: 8px;
  @media (width <= 600px) { margin: 0 -3px 1px; padding: 0 3px; font-size: 10px; line-height: 11px; }
}

.place-card {
  position: absolute; top: 10px; right: 10px; width: 290px; max-height: calc(100% - 20px); overflow-y: auto;
  display: grid; gap: 5px; padding: 12px; background: #231912ee; border-radius: 10px;
}
.place-card.west { left: 10px; }
.place-card h2 { display: flex; justify-content: space-between; align-items: baseline; margin: 0; }
/* It stays in view however the card is scrolled, and the focus isn't scrolled under it. */
.send-carts { position: sticky; top: -12px; z-index: 1; display: grid; padding-block: 4px; background: #231912; }
.place-card:has(.send-carts) { scroll-padding-top: 52px; }
.charter { margin: 0; padding: 2px 8px; color: #ffd766; background: #3b2160; border-radius: 6px; }
.holding { display: flex; align-items: center; gap: 8px; }
.holding b { width: 26px; font-size: 11px; line-height: 26px; text-align: center; color: #1a1208; background: var(--hue); border-radius: 50%; }
.receipt { height: 2lh; }
.copper { --hue: #f2703a; }
.bronze { --hue: #3fd6a8; }
.cobalt { --hue: #6288ff; }
.silver { --hue: #e8edf5; }
.gold { --hue: #ffcf2e; }

/* The bulletin and the steward's advice, which share a row unless the window is narrow. */

.counsel {
  display: grid; grid-template-columns: 560px 1fr; background: #f0dfb4;
  @media (width < 1100px) { grid-template-columns: 330px 1fr; }
  @media (width < 667px) { grid-template-columns: 1fr; }
}

.bulletin {
  display: grid; grid-template-columns: auto 1fr; align-items: center; gap: 18px; padding: 0 14px;
  font-size: 14px; line-height: 1.2; background: #3b2160;
  @media (width < 1100px) { gap: 10px; padding: 0 6px; font-size: 12px; }
  @media (width < 667px) { min-height: var(--bulletin-height); padding-inline: max(6px, 50% - 165px); }
}
.score, .tidings { display: grid; }
.score span { display: flex; justify-content: space-between; gap: 4px; }
.score b, .tidings b { color: #ffd766; }
.tidings {
  grid-template-columns: 140px 1fr; column-gap: 12px;
  @media (width < 1100px) { grid-template-columns: 1fr; }
}
.tidings b { grid-row: span 2; }
.tidings p { grid-column: 1 / -1; margin: 0; }
.tidings .met { color: #a9ec9a; }
.tidings .missed { color: #ffab9e; }

.advice {
  display: flex; justify-content: center; align-items: center; gap: 12px; height: var(--advice-height); margin: 0; padding: 0 12px;
  font: 15px/1.2 var(--font-heading); color: #33220f; background: #f0dfb4;
  @media (width <= 700px) { font-size: 14px; }
}

/* The dock. In a small window its buttons are brief, and the chosen cart has a card. */

.crimson { --hue: #e0384a; }
.azure { --hue: #38b0f0; }
.violet { --hue: #b060f0; }
.lime { --hue: #a8e038; }
.rose { --hue: #ff8cc6; }
.dragon { --hue: #ffcf2e; }

.dock {
  display: flex; justify-content: center; gap: 6px; min-height: var(--dock-height); padding: 6px 8px;
  @media (width <= 600px) { flex-wrap: wrap; }
  @media (width <= 600px) and (height < 640px) { gap: 4px; padding-block: 4px; }
}

.order, .cart-card {
  display: grid; grid-template-columns: 100%; align-content: start; gap: 2px; padding: 4px 6px;
  font-size: 13px; line-height: 1.25; text-align: start; white-space: normal;
  border-left: 5px solid var(--hue); border-radius: 6px;
}

.order {
  position: relative; flex: 0 1 250px; min-width: 0; height: auto; container-type: inline-size;
  background: color-mix(in srgb, var(--hue) 14%, transparent);
  &.dragon { flex-shrink: 1.8; }

  @media (width < 1100px), (height < 450px) {
    &, &.dragon { flex: 0 1 170px; gap: 0; }
    &.dragon { min-width: 116px; }
    .round, .warning { display: none; }
    b { display: block; }
  }
  @media (width <= 600px) { &, &.dragon { flex: 1 1 26%; min-height: 54px; } }
}
.order > *, .order small { font-size: clamp(12px, 5.8cqw, 14px); line-height: inherit; }
.order:hover:enabled, .order[aria-pressed=true] { background: color-mix(in srgb, var(--hue) 32%, transparent); }
.order[aria-pressed=true] { box-shadow: 0 0 0 2px var(--hue); }

.mark {
  display: none;
  @media (width < 1100px), (height < 450px) { display: flex; position: absolute; top: 4px; right: 5px; color: #ffcf2e; }
}

.cart-card {
  display: none;
  @media (width < 1100px), (height < 450px) {
    position: absolute; top: 6px; left: 6px; max-width: calc(100% - 12px); display: grid;
    background: #231912ee; pointer-events: none;
  }
  @media (orientation: landscape) { max-width: 200px; }
}
.cart-card small { font-size: inherit; line-height: inherit; }

/* The ending. */

.ending { width: min(600px, 100vw - 16px); max-width: none; max-height: calc(100dvh - 12px); padding: 12px; }
.ending[open] { display: flex; flex-direction: column; gap: 8px; }
.ending :is(h2, footer) { margin: 0; }
.ending h2 { color: #ffd766; outline: none; }
.ending footer { display: flex; justify-content: end; gap: 8px; }

/* In a short window the table scrolls under its headings. */
.fairs { overflow: auto; margin-inline: -10px; padding-inline: 10px; }
.fairs :is(th, td) { height: auto; padding: 3px min(6px, 1vw); font-size: 13px; line-height: 1.25; }
.fairs th { position: sticky; top: 0; vertical-align: middle; white-space: normal; background: #211e1a; border: none; box-shadow: 0 1px #7e7870; }
.fairs .count { text-align: end; }
.fairs tbody tr:hover { background: #272420; box-shadow: -10px 0 #272420, 10px 0 #272420; }
