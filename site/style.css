@import "stet/look";
@palette { color: #f2b53a; gray: warm }

:root { --font-heading: "Iowan Old Style", Palatino, Georgia, serif; }
html, body { margin: 0; height: 100%; overflow: hidden; background: #2a1c16; }

canvas { position: fixed; inset: 0; width: 100%; height: 100%; touch-action: none; cursor: grab; }
canvas.spade { cursor: crosshair; }

.panel {
  position: fixed;
  border-radius: 14px;
  background: rgb(34 22 17 / 0.9);
  color: #fbf0dc;
  box-shadow: 0 2px 12px rgb(0 0 0 / 0.35), inset 0 0 0 1px rgb(255 220 160 / 0.14);
}

.notice { top: 40%; left: 50%; translate: -50%; padding: 1rem 1.5rem; }

.toolbar { bottom: 12px; left: 50%; translate: -50%; display: flex; gap: 2px; padding: 6px; }
.toolbar [aria-pressed="true"] { background: #f2b53a; color: #2a1c16; }
.toolbar hr { margin: 4px; border: 0; border-left: 1px solid rgb(255 220 160 / 0.2); }
.zoom { position: fixed; right: 4px; bottom: 4px; }

@media (max-width: 700px) {
  .zoom { bottom: 64px; }
}
