@import "stet/look";

@palette { color: #b3262b; gray: warm }

:root {
  --linen: #f8f1e0;
  --ink: #3a2c22;
  --faded-ink: #6b594a;
  --stitch: #c4ab86;
  --scarlet: #b3262b;
  --mend-width: 60px;
  --font-heading: "Iowan Old Style", "Palatino Linotype", Georgia, "Liberation Serif", serif;
}

body { background: #3d6b2c }

main {
  position: fixed;
  inset: 0;
  overflow: hidden;
  color: var(--ink);
  user-select: none;
  -webkit-user-select: none;
}

h1, h2, p { margin: 0 }

canvas { position: absolute; inset: 0; width: 100%; height: 100%; max-width: none }

/* The shadow follows whatever is painted, so it also falls through runs and holes. */
#cloth { filter: drop-shadow(2px 5px 5px rgb(10 26 4 / 0.6)) }

#hand { touch-action: none; cursor: grab }
#hand:active { cursor: grabbing }

#hand:focus-visible { outline: 3px solid var(--linen); outline-offset: -5px }

/* The title and the controls look like labels that were sewn on. */
.label {
  padding: 10px 16px;
  border-radius: 10px;
  background: var(--linen);
  outline: 1.5px dashed var(--stitch);
  outline-offset: -5px;
  box-shadow: 1px 4px 10px rgb(10 26 4 / 0.45);
}

header {
  position: absolute;
  inset: 10px 12px auto;
  display: flex;
  justify-content: space-between;
  gap: 8px;
  pointer-events: none;
}

.title { display: flex; align-items: baseline; gap: 14px; min-width: 0 }
.title h1 { font: italic 700 20px/26px var(--font-heading); color: var(--scarlet) }
.title p { font-size: 13px; color: var(--faded-ink); font-variant-numeric: tabular-nums }

/* A second line would cover the fringe, so in a font that's too wide the heading is cut short. */
.title h1, .title p { white-space: nowrap }
.title h1 { overflow: hidden; text-overflow: ellipsis; padding-right: 2px; margin-right: -2px }

/* The keyboard's instructions share the title's label, since the blanket has all the other room. */
#keys { display: none; align-self: center; width: 250px; font-size: 12px; line-height: 13px }
#hand:focus-visible ~ header #keys { display: inline }

.options { display: flex; align-items: center; gap: 10px; padding-block: 8px; pointer-events: auto }
.shelf {
  display: flex;
  align-items: center;
  gap: 7px;
  font-size: 13px;
  font-weight: 600;
  white-space: nowrap;
}
.shelf span { margin-right: 3px }
.shelf svg {
  display: block;
  width: 30px;
  height: 30px;
  border-radius: 5px;
  box-shadow: 0 0 0 1px rgb(0 0 0 / 0.25);
  transition: rotate 120ms, scale 120ms;
}
.shelf button:hover svg { rotate: -5deg; scale: 1.12 }

.sound {
  display: grid;
  place-content: center;
  width: 30px;
  height: 30px;
  border-radius: 6px;
  color: var(--faded-ink);
}
.sound[aria-pressed="true"] { color: var(--scarlet) }
.sound svg { width: 20px; height: 20px }

.invitation {
  position: absolute;
  translate: -50% calc(-100% - 18px);
  padding: 5px 12px;
  border-radius: 6px;
  background: var(--linen);
  box-shadow: 1px 3px 8px rgb(0 0 0 / 0.5);
  font: italic 700 16px/20px var(--font-heading);
  white-space: nowrap;
  pointer-events: none;
}
.invitation::after {
  content: "";
  position: absolute;
  top: 100%;
  left: calc(50% - 7px);
  border: 7px solid transparent;
  border-top-color: var(--linen);
}

.ending {
  position: absolute;
  top: 20%;
  left: 50%;
  translate: -50%;
  width: max-content;
  padding: 22px 28px;
  text-align: center;
  pointer-events: none;
}
.ending h2 { font: italic 700 28px/1.4 var(--font-heading); color: var(--scarlet) }

.dock {
  position: absolute;
  bottom: 12px;
  left: 50%;
  translate: -50%;
  display: flex;
  align-items: center;
  gap: 16px;
  padding: 11px 18px 11px 12px;
}

.tools { display: flex; gap: 4px }
.tools button {
  display: grid;
  place-content: center;
  place-items: center;
  gap: 3px;
  width: 66px;
  height: 58px;
  border-radius: 8px;
  font-size: 13px;
  font-weight: 600;
  color: var(--ink);
}
.tools button:hover { background: #ebe0c8 }
.tools button[aria-pressed="true"] { background: var(--scarlet); color: var(--linen) }
.tools svg { width: 22px; height: 22px }

.panel {
  display: grid;
  align-items: center;
  width: 364px;
  height: 58px;
  font-size: 14px;
  line-height: 1.35;
}

.gauge { display: grid; gap: 4px; font-variant-numeric: tabular-nums }
.gauge p { display: flex; align-items: center; gap: 7px; white-space: nowrap }
.gauge p > :last-child { margin-left: auto }
.gauge-figures, #strain { font-size: 12.5px; color: var(--faded-ink) }
.dye { width: 12px; height: 12px; border-radius: 50%; box-shadow: 0 0 0 1px rgb(0 0 0 / 0.3) }

.gauge-bar { position: relative; height: 10px; border-radius: 5px; background: #ebe0c8 }
.gauge-bar span { position: absolute; left: 0; transition: width 80ms linear }
.gauge-grip {
  inset-block: 0;
  border-right: 2px solid var(--ink);
  border-radius: 5px 0 0 5px;
  background: repeating-linear-gradient(90deg, var(--stitch) 0 2px, transparent 2px 4px);
}
.gauge-pull { inset-block: 2px; border-radius: 3px; background: var(--scarlet) }
.gauge-sliding .gauge-pull { background: #1f7a4d }
.gauge-sliding #strain, .gauge-free #strain { color: #17633d; font-weight: 700 }

.darn-panel {
  display: grid;
  grid-template-columns: minmax(0, 1fr) var(--mend-width);
  align-items: center;
  gap: 3px 4px;
}
.mend {
  grid-area: 1 / 2;
  height: 44px;
  border: 1.5px solid var(--scarlet);
  border-radius: 8px;
  color: var(--scarlet);
  font-size: 13px;
  font-weight: 600;
  text-align: center;
}
.mend:hover { background: #ebe0c8 }
.skeins ~ .mend { height: 30px }
.darn-notice { color: var(--scarlet) }
.skeins + p { grid-column: 1 / -1; font-size: 12px; line-height: 1 }
.skeins { display: flex; gap: 2px; font-variant-numeric: tabular-nums }
.counts { display: grid; align-content: center; font-size: 12px; line-height: 12px }
.skeins > .counts { margin-right: 2px; font-size: 10px; color: var(--faded-ink) }
.skeins button {
  container-type: inline-size;
  display: flex;
  flex: 0 1 88px;
  align-items: center;
  gap: 3px;
  height: 30px;
  border-radius: 6px;
  overflow: hidden;
  background: #ebe0c8;
  font-weight: 600;
}
.skeins button[aria-pressed="true"] { background: var(--ink); color: var(--linen) }
.skeins .dye { flex: none; width: 13px; height: 22px; margin-left: 4px; border-radius: 6px }
.skeins button[aria-pressed="true"] .dye { box-shadow: 0 0 0 1px var(--linen) }
.dye-name { margin-inline: auto; font-size: 11px; font-weight: 400 }

/* The line under the buttons still names the dye that's chosen. */
@container (width < 76px) {
  .dye-name { display: none }
}

/* Beside Mend, six dyes have to leave room for two digits each. */
@container (width < 38px) {
  .skeins .dye { width: 9px; margin-inline: 2px -1px }
  .skeins .counts { font-size: 11px }
}

/* These sizes are the same as in camera.stet, which leaves room for the labels. */
@media (width < 780px) {
  header { inset: 6px 8px auto; flex-direction: column; gap: 4px }
  .title, .options { justify-content: space-between; gap: 8px; padding: 7px 13px }
  .title h1 { font-size: 17px }
  .title p { font-size: 12px }
  .dock {
    bottom: 6px;
    width: calc(100% - 16px);
    flex-direction: column-reverse;
    align-items: stretch;
    gap: 6px;
    padding: 10px 12px;
  }
  .panel { --mend-width: 42px; width: auto; padding-inline: 3px; font-size: 13px }
  .mend { font-size: 12px }
  .skeins + p { font-size: 11px }
  .tools button { flex: 1; height: 46px; gap: 1px; font-size: 12px }
}

@media (height < 500px) and (width >= 600px), (height < 443px) and (width >= 568px) {
  .label { outline: none }
  header { inset: 4px 8px auto; flex-direction: row }
  .title, .options { padding: 4px 12px }
  .shelf svg { width: 24px; height: 24px }
  .dock {
    bottom: 4px;
    width: auto;
    flex-direction: row;
    align-items: center;
    gap: 6px;
    padding: 2px 8px 2px 4px;
  }
  .panel { width: min(364px, 100vw - 284px); height: 52px; font-size: 12px }
  .gauge { gap: 1px }
  /* This leaves room under the dyes for two lines from Mend. */
  .darn-panel:has(.darn-notice) { row-gap: 0 }
  .skeins + p { font-size: 11px }
  .tools { gap: 0 }
  .tools button { flex: none; width: auto; min-width: 44px; height: 48px; padding-inline: 9px }

  @media (width < 640px) {
    .title h1 { font-size: 15px }
    .shelf span { width: min-content; white-space: normal; font-size: 11px; line-height: 12px }
  }
}

@media (width < 360px) {
  .title h1 { font-size: 15px }
  .title p { font-size: 11px }
}

/* There's no room for both, so the instructions take the heading's place. */
@media (width < 1040px) {
  #hand:focus-visible ~ header .title {
    display: block;
    align-content: center;
    flex: 1 1 auto;
    box-sizing: content-box;
    min-height: 26px;
    line-height: 0;

    h1 { position: absolute; opacity: 0 }
    #keys, p { font-size: 11px; line-height: 13px }
    p { float: right; margin-left: 8px }
  }
}
