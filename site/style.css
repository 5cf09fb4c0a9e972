@import "stet/look";

@palette { color: #b3262b; gray: warm }

:root {
  --linen: #f8f1e0;
  --ink: #3a2c22;
  --faded-ink: #6b594a;
  --stitch: #c4ab86;
  --scarlet: #b3262b;
  --font-heading: "Iowan Old Style", "Palatino Linotype", Georgia, "Liberation Serif", serif;
}

body { background: #3d6b2c }

main { position: fixed; inset: 0; overflow: hidden; color: var(--ink); user-select: none; -webkit-user-select: none }

h1, p { margin: 0 }

canvas { position: absolute; inset: 0; width: 100%; height: 100%; max-width: none }

/* The shadow follows whatever is painted, so it also falls through runs and holes. */
#cloth { filter: drop-shadow(2px 5px 5px rgb(10 26 4 / 0.6)) }

#hand { touch-action: none; cursor: grab }
#hand:active { cursor: grabbing }

/* The title and the controls look like labels that were sewn on. */
.label {
  position: absolute;
  padding: 10px 16px;
  border-radius: 10px;
  background: var(--linen);
  outline: 1.5px dashed var(--stitch);
  outline-offset: -5px;
  box-shadow: 1px 4px 10px rgb(10 26 4 / 0.45);
}

header.label { top: 10px; left: 12px; display: flex; align-items: baseline; gap: 14px; pointer-events: none }
header h1 { font: italic 700 20px/26px var(--font-heading); color: var(--scarlet); white-space: nowrap }
header p { font-size: 13px; color: var(--faded-ink); font-variant-numeric: tabular-nums; white-space: nowrap }

.dock { bottom: 12px; left: 50%; translate: -50%; display: flex; align-items: center; gap: 16px; padding: 11px 18px 11px 12px }

.tools { display: flex; gap: 4px }
.tools button {
  display: grid;
  place-content: center;
  place-items: center;
  gap: 3px;
  width: 66px;
  height: 58px;
  border-radius: 8px;
  font-size: 13px;
  font-weight: 600;
  color: var(--ink);
}
.tools button:hover { background: #ebe0c8 }
.tools button[aria-pressed="true"] { background: var(--scarlet); color: var(--linen) }
.tools svg { width: 22px; height: 22px }

.panel { display: grid; align-items: center; width: 300px; height: 58px; font-size: 14px; line-height: 1.35 }

.gauge { display: grid; gap: 4px; font-variant-numeric: tabular-nums }
.gauge p { display: flex; align-items: center; gap: 7px; white-space: nowrap }
.gauge p > :last-child { margin-left: auto }
.gauge-figures, #strain { font-size: 12.5px; color: var(--faded-ink) }
.dye { width: 12px; height: 12px; border-radius: 50%; box-shadow: 0 0 0 1px rgb(0 0 0 / 0.3) }

.gauge-bar { position: relative; height: 10px; border-radius: 5px; background: #ebe0c8 }
.gauge-bar span { position: absolute; left: 0; transition: width 80ms linear }
.gauge-grip {
  inset-block: 0;
  border-right: 2px solid var(--ink);
  border-radius: 5px 0 0 5px;
  background: repeating-linear-gradient(90deg, var(--stitch) 0 2px, transparent 2px 4px);
}
.gauge-pull { inset-block: 2px; border-radius: 3px; background: var(--scarlet) }
.gauge-sliding .gauge-pull { background: #1f7a4d }
.gauge-sliding #strain, .gauge-free #strain { color: #17633d; font-weight: 700 }
