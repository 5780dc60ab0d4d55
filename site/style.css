@import "stet/look";
@palette { color: #f2b53a; gray: warm }

:root { --font-heading: "Iowan Old Style", Palatino, Georgia, serif; }
html, body { margin: 0; height: 100%; overflow: hidden; background: #2a1c16; }

canvas { position: fixed; inset: 0; width: 100%; height: 100%; touch-action: none; cursor: grab; }
canvas.has-tool { cursor: crosshair; }

.panel {
  position: fixed;
  border-radius: 14px;
  background: rgb(34 22 17 / 0.9);
  color: #fbf0dc;
  box-shadow: 0 2px 12px rgb(0 0 0 / 0.35), inset 0 0 0 1px rgb(255 220 160 / 0.14);
}

.notice { top: 40%; left: 50%; translate: -50%; padding: 1rem 1.5rem; }

.top { position: fixed; top: 12px; left: 12px; right: 12px; pointer-events: none; }
.top .panel { position: static; width: fit-content; pointer-events: auto; }
.notices { display: flex; flex-wrap: wrap; align-items: start; column-gap: 6px; }
.notices .panel { display: flex; align-items: center; gap: 10px; margin-top: 6px; padding: 6px 16px; }
.notices p { margin: 0; font-size: 0.78rem; line-height: 1.3; }
.notices .count { font-weight: bold; color: #ff9c94; white-space: nowrap; font-variant-numeric: tabular-nums; }
.notices button { flex: none; }

.tally { display: flex; flex-wrap: wrap; align-items: center; gap: 4px 22px; padding: 8px 16px; }
.tally h1 { margin: 0; font-size: 1.25rem; line-height: 1.2; color: #ffd04d; }
.tally p { margin: 0; font-size: 0.78rem; line-height: 1.3; color: #e0cdb0; font-variant-numeric: tabular-nums; }
.tally hgroup { display: block; }
.tally b { display: block; font-size: 1.15rem; color: #fbf0dc; }
#reversing b { color: #5fe6d8; }
#heap b { min-width: 10ch; }
.trend { width: 94px; margin-left: -12px; fill: none; stroke: #ffd04d; stroke-width: 18; stroke-linejoin: round; }
.straws .bar { display: flex; gap: 2px; height: 8px; margin: 8px 0; }
.straws .bar span { border-radius: 4px; }
.straws .mark { display: inline-block; width: 8px; height: 8px; margin-right: 3px; border-radius: 50%; }

.badger { bottom: 12px; left: 12px; width: 17rem; display: grid; grid-template-columns: 1fr auto; align-items: center; gap: 4px; padding: 8px 12px; }
.badger h2 { margin: 0; font-size: 1rem; color: #ff8fc2; }
.badger.followed h2 { color: #9cc3ff; }
.badger p { grid-column: span 2; margin: 0; min-height: 3lh; font-size: 0.78rem; line-height: 1.3; }

.toolbar { bottom: 12px; left: 50%; translate: -50%; width: max-content; max-width: calc(100vw - 4px); display: flex; gap: 2px; padding: 6px; }
.toolbar button { flex: 0 1 auto; min-width: 0; }
.toolbar [aria-pressed="true"] { background: #f2b53a; color: #2a1c16; }
.toolbar hr { margin: 4px; border: 0; border-left: 1px solid rgb(255 220 160 / 0.2); }
.zoom { position: fixed; right: 4px; bottom: 4px; }

.help { font-size: 0.9rem; }
.help h2 { outline: none; }
.help > * + * { margin-top: 0.7rem; }
.legend { padding: 0; list-style: none; }
.legend li::before { content: ""; display: inline-block; width: 0.8em; height: 0.8em; margin-right: 0.6em; border-radius: 50%; background: var(--swatch); }
.legend .eldest { --swatch: #ff5fa8; }
.legend .chain { --swatch: linear-gradient(90deg, #3cffe6, #068a8c); }
.legend .polish { --swatch: linear-gradient(135deg, #fff3dc, #f2a254, #733a16); }
.legend .marked { --swatch: #e8141e; }
.legend .fresh { --swatch: #ffd04d; }
.legend .musty { --swatch: #8f9a55; }

@media (max-width: 940px) {
  .tally b { display: inline; font-size: inherit; }
  .trend, .straws .bar, .straws .mark { display: none; }
}

@media (max-width: 1046px) {
  .badger { bottom: 72px; width: min(17rem, 100vw - 160px); }
  .zoom { bottom: 64px; }
}

@media (width < 600px) {
  .top:has(.notices .panel) :is(hgroup p, .straws) { display: none; }
}

@media (max-width: 455px) {
  .toolbar { gap: 0; padding-inline: 4px; }
  .toolbar hr { display: none; }
}
