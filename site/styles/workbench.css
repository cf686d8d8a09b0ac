/* The loading screen: the cart, the chosen shelf and the whole kiln, side by side. */

.workbench {
  display: grid;
  grid-template-columns: 20.5rem minmax(0, 1fr) clamp(18rem, 24vw, 26rem);
  height: 100%;
}

.workbench > * { min-height: 0 }

.bench {
  display: flex;
  flex-direction: column;
  gap: 0.5rem;
  padding: 0.75rem 1.25rem;
}

#shelf-plan {
  flex: 1;
  width: 100%;
  min-height: 0;
  user-select: none;
}

.shelf-picker { display: flex; align-items: start; justify-content: space-between; gap: 0.5rem }
.shelf-picker > button { flex: none }
.shelf-picker ul { gap: 0.3rem; min-height: 0 }

.shelf-picker li {
  gap: 0;
  min-height: 0;
  padding: 0;
  background: var(--card);
  border: 1px solid var(--border);
  border-radius: var(--radius);
}

.shelf-picker li:has(.plain[aria-pressed="true"]) {
  color: var(--primary-text);
  background: var(--selected);
  border-color: var(--primary);
}

.shelf-picker .plain {
  display: flex;
  align-items: center;
  gap: 0.35rem;
  padding: 0.4rem 0.65rem 0.4rem 0;
  font-weight: 600;
  background: none;
}

.shelf-picker .sortable-handle { margin: 0 -0.2rem }

.shape-icon { width: 1rem; height: 1rem; fill: currentColor }
.shape-icon circle { fill: none; stroke: currentColor; opacity: 0.5 }
.shape-name::first-letter { text-transform: uppercase }

.shelf-heading { display: flex; flex-wrap: wrap; align-items: baseline; gap: 0 0.6rem }
.shelf-heading :is(h2, p) { margin: 0 }
.shelf-heading h2 { font-size: 1.35rem }
.shelf-heading button { align-self: center; margin-inline-start: auto }

.side {
  display: flex;
  flex-direction: column;
  gap: 0.75rem;
  padding: 0.75rem 1rem;
  overflow-y: auto;
  background: var(--card);
  border-inline-start: 1px solid var(--border);
}

.side .cutaway { flex: none }

.stock h3, .cart h3 {
  margin: 0 0 0.3rem;
  font: 600 0.72rem var(--font-sans);
  color: var(--muted-foreground);
  letter-spacing: 0.05em;
  text-transform: uppercase;
}

.stock ul {
  display: grid;
  grid-template-columns: 1fr 1fr;
  gap: 0.3rem 1rem;
  margin: 0 0 0.75rem;
  padding: 0;
}

.gauge {
  display: flex;
  justify-content: space-between;
  padding-bottom: 4px;
  font-size: 0.82rem;
  font-variant-numeric: tabular-nums;
  background: linear-gradient(to right, var(--primary) var(--used), var(--accent) 0) bottom / 100% 3px no-repeat;
}

.firing { display: grid; grid-template-columns: 1fr auto; gap: 0.5rem }
.firing .choices { display: grid; grid-column: 1 / -1; grid-template-columns: auto minmax(0, 1fr); gap: 0.4rem }
.firing label { gap: 0.15rem; white-space: nowrap }
.firing select { width: 100%; min-width: 0 }

.bench { outline: none }
.bench > .empty { margin: auto 0 }

/* The height is fixed, so that the shelf doesn't jump when a piece is picked up. */
.inspector {
  display: flex;
  flex: none;
  align-items: center;
  gap: 0.4rem;
  height: 4rem;
  padding: 0 0.75rem;
  line-height: 1.3;
  background: var(--card);
  border: 1px solid var(--border);
  border-radius: calc(var(--radius) * 1.5);
}

.inspector > p { flex: 1; margin: 0; text-align: center; text-wrap: balance }
.inspector > button { flex: none }
.inspector .about { display: grid; flex: 1; min-width: 0 }
.inspector strong { overflow: hidden; text-overflow: ellipsis; white-space: nowrap }

#cutaway { cursor: pointer; user-select: none }
.waiting { cursor: grab }
.workbench.dragging, .workbench.dragging * { cursor: grabbing }

.carried { position: fixed; z-index: 10; translate: -50% -50%; pointer-events: none; filter: drop-shadow(0 4px 5px #0005) }
.carried .thumbnail { width: 4rem; height: 4rem }

/* Where three columns won't fit, the page scrolls, and the shelf comes first. */
@media (max-width: 999px), (max-height: 559px) {
  .workbench {
    grid-template: "bench bench" auto "cart side" auto / minmax(0, 1fr) minmax(0, 1fr);
    height: auto;
  }

  .bench { grid-area: bench; padding: 0.75rem }
  .cart { grid-area: cart }
  .side { grid-area: side }
  .cart, .side { border-top: 1px solid var(--border); border-inline: 0 }
  #shelf-plan { flex: none; max-height: max(18rem, 55dvh); aspect-ratio: 1 }
  .side .cutaway { max-height: 24rem }
  .out { max-height: 18rem }
}

@media (max-width: 680px) {
  .workbench { grid-template: "bench" "cart" "side" / minmax(0, 1fr) }
  .cart-lists { flex: none; max-height: 24rem }
  .inspector { height: 5.25rem; font-size: 0.85rem }
  .inspector .thumbnail { display: none }
}
