@import "stet/look";
@palette { color: #e8b23a; gray: warm }

:root {
  --font-size: 14px;
  --font-heading: "Iowan Old Style", "Palatino Linotype", Palatino, Georgia, serif;
}

html, body { height: 100%; overflow: hidden; }

.game { color: #f6ead0; background: #231912; font-variant-numeric: tabular-nums; height: 100dvh; display: flex; flex-direction: column; }

.map { position: relative; flex: 1; min-height: 0; overflow: clip; background: #1c5578; }
.map canvas { position: absolute; width: 100%; height: 100%; touch-action: none; }
.map > .alert { position: absolute; top: 40%; left: 50%; translate: -50%; }

.sign {
  position: absolute; translate: -50% -40%; width: auto; min-height: 0; padding: 1px 9px;
  display: flex; align-items: center; gap: 6px; white-space: nowrap; pointer-events: none;
  font: 600 13px/1.4 var(--font-heading); color: #fff3d6; background: #2b1e14dd; border-radius: 10px;
}
.sign small { margin-right: -6px; padding: 0 6px; font: 600 11px/1.35 var(--font-sans); color: #1c1d20; background: #b9bcc4; border-radius: 8px; }

.crimson { --hue: #e0384a; }
.azure { --hue: #38b0f0; }
.violet { --hue: #b060f0; }
.lime { --hue: #a8e038; }
.rose { --hue: #ff8cc6; }
.dragon { --hue: #ffcf2e; }

.dock { display: flex; justify-content: safe center; gap: 8px; padding: 8px 12px; overflow-x: auto; }
.order {
  flex: 0 1 250px; min-width: 170px; height: 50px; padding: 4px 10px; display: grid; gap: 0;
  text-align: start; border-left: 5px solid var(--hue); border-radius: 6px;
  background: color-mix(in srgb, var(--hue) 14%, transparent);
}
.order > * { overflow: hidden; white-space: nowrap; text-overflow: ellipsis; font-size: 13px; }
.order small { margin-left: 8px; }
.order:hover:enabled, .order[aria-pressed=true] { background: color-mix(in srgb, var(--hue) 32%, transparent); }
.order[aria-pressed=true] { box-shadow: 0 0 0 2px var(--hue); }

.toasts { --toasts-inset: auto 1rem 8rem auto; }

.masthead { display: flex; flex-wrap: wrap; align-items: center; gap: 4px 22px; padding: 7px 14px; }
.masthead h1 { margin: 0; font-size: 21px; color: #ffd766; }
.standing { display: grid; grid-template-columns: auto auto; align-items: baseline; gap: 1px 10px; }
.standing progress { grid-column: span 2; width: 100%; height: 5px; }
.paving { display: flex; align-items: center; gap: 6px; }

.advice {
  display: flex; justify-content: center; align-items: center; gap: 12px; height: 38px; margin: 0; padding: 0 12px;
  font: 15px/1.2 var(--font-heading); color: #33220f; background: #f0dfb4;
}

@media (max-width: 700px) {
  .masthead { gap: 4px 10px; }
  .advice { height: 56px; font-size: 14px; }
}

.place-card {
  position: absolute; top: 10px; right: 10px; width: 290px; max-height: calc(100% - 20px); overflow-y: auto;
  display: grid; gap: 5px; padding: 12px; background: #231912ee; border-radius: 10px;
}
.place-card.west { left: 10px; }
.place-card h2 { display: flex; justify-content: space-between; align-items: baseline; margin: 0; }
.holding { display: flex; align-items: center; gap: 8px; }
.holding b { width: 26px; font-size: 11px; line-height: 26px; text-align: center; color: #1a1208; background: var(--hue); border-radius: 50%; }
.receipt { height: 2lh; }
.copper { --hue: #f2703a; }
.bronze { --hue: #3fd6a8; }
.cobalt { --hue: #6288ff; }
.silver { --hue: #e8edf5; }
.gold { --hue: #ffcf2e; }
