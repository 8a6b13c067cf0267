@import "stet/look";
@palette { color: #e8b23a; gray: warm }

:root {
  --font-size: 14px;
  --font-heading: "Iowan Old Style", "Palatino Linotype", Palatino, Georgia, serif;
}

html, body { height: 100%; overflow: hidden; }

.game { height: 100dvh; display: flex; flex-direction: column; }

.map { position: relative; flex: 1; min-height: 0; overflow: clip; background: #1c5578; }
.map canvas { position: absolute; width: 100%; height: 100%; touch-action: none; }
.map > .alert { position: absolute; top: 40%; left: 50%; translate: -50%; }
