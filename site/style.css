@import "stet/look";

@palette { color: #e9b957; gray: cool }

:root {
  --font-heading: "Iowan Old Style", "Palatino Linotype", Palatino, Georgia, serif;
  --warm: #ff9550;
  --route: #fff4dc;
  --line: rgb(160 200 225 / 16%);
  --glass: rgb(15 31 43 / 88%);
}

dialog { background: #0e1e2a }

/* Each heading has a color, and they go round the color wheel as the headings go round the compass. */
.east { --ore: #f4d345 }
.south_east { --ore: #7ed46a }
.south_west { --ore: #45d3d8 }
.west { --ore: #6c9cff }
.north_west { --ore: #c58bf5 }
.north_east { --ore: #ff6f80 }

.brass { --metal: #f0c064 }
.steel { --metal: #b9d6ec }

@media (prefers-reduced-motion: reduce) {
  *, ::before, ::after { animation: none !important; transition: none !important }
}

/* A high-contrast theme has its own colors for the focus, and for a disabled control, unfaded. */
@media (forced-colors: active) {
  :focus-visible { outline-color: CanvasText }
  button:is(:disabled, [aria-disabled="true"]) { border-color: GrayText; color: GrayText; opacity: 1 }
}
