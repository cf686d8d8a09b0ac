/* The kiln, its furniture and the pots. These keep their own colors in dark mode. */

.glaze-0 { --glaze: #6fb3ad }
.glaze-1 { --glaze: #e6b450 }
.glaze-2 { --glaze: #8ea6dc }
.glaze-3 { --glaze: #e58a68 }
.glaze-4 { --glaze: #a9bf6f }
.glaze-5 { --glaze: #cd9ac6 }
.glaze-6 { --glaze: #9fd3ec }
.glaze-7 { --glaze: #c4a07c }
.glaze-8 { --glaze: #f2aebb }
.glaze-9 { --glaze: #a8aeb0 }

.clay {
  fill: var(--glaze);
  fill-rule: evenodd;
  stroke: color-mix(in srgb, var(--glaze) 55%, #23140c);
  stroke-width: 1.25px;
  stroke-linejoin: round;
  vector-effect: non-scaling-stroke;
}

.well { fill: color-mix(in srgb, var(--glaze) 62%, white) }

.label {
  fill: #2a1c14;
  font-weight: 550;
  text-anchor: middle;
  pointer-events: none;
}

.jacket { fill: #a3917c }
.bricks { fill: none; stroke: #e9d7b9; stroke-dasharray: 19.7 0.3 }
.casing { fill: #e9d7b9; stroke: #a3917c; stroke-width: 3 }
.chamber { fill: #33211a }
.element { stroke: #f0782e; stroke-width: 7; stroke-linecap: round; opacity: 0.75 }
.slab { fill: #f6f0e4; stroke: #b9aa92; stroke-width: 2 }
.shade { fill: #5b3d24; fill-opacity: 0.11; stroke: #8d7960; stroke-width: 1.5; stroke-dasharray: 7 6 }
.passing { fill: #b9aa92; fill-opacity: 0.3; stroke: #b9aa92; stroke-width: 2 }
.from-below .label { fill: #8a7a64 }
#shelf-plan .from-below .label { fill: #e9d7b9 }
.post { fill: #b9a385; stroke: #6f5b43; stroke-width: 2 }
.bore { fill: #6f5b43 }

.cutaway { display: block; width: 100% }
.cutaway .post { fill: #8f7a60; stroke: #33211a }
.level-number { fill: #5d4934; font-weight: 700; text-anchor: middle; dominant-baseline: central }
.level.chosen .slab { fill: #ff9a4d; stroke: #ffd2ab }
.level.chosen .level-number { fill: #b23f08 }
.level.faded .clay { filter: brightness(0.82) }

@media (prefers-reduced-motion: no-preference) {
  .level { transition: transform 220ms ease-out }
}

.pot, .suggestion { outline: none }
.halo { fill: none; stroke: #c2480c; stroke-width: 4 }

.suggestion { cursor: pointer }
.suggestion rect { fill: #3d9a5b; fill-opacity: 0.09; stroke: #27784a; stroke-width: 2; stroke-dasharray: 7 5 }
.suggestion:is(:hover, :focus-visible) rect { fill-opacity: 0.28; stroke-width: 3 }
.suggestion .label { fill: #1c5c37 }

.pot { cursor: grab; touch-action: none }
.lifted { opacity: 0.3 }
.landing { pointer-events: none; filter: drop-shadow(0 4px 5px #0006) }
.landing.refused rect { fill: #d92d20; fill-opacity: 0.4; stroke: #b42318; stroke-width: 3 }
.dragging .suggestion { display: none }
