/* The screens that read like a sheet of paper: the costs, the guide and the studio. */

.sheet {
  display: grid;
  grid-template-columns: minmax(0, 1fr);
  gap: 1rem;
  width: min(54rem, 100% - 1rem);
  margin: 1.5rem auto;
  padding: clamp(0.9rem, 3vw, 2rem);
  background: var(--card);
  border: 1px solid var(--border);
  border-radius: calc(var(--radius) * 2);
}

.sheet > header { display: flex; flex-wrap: wrap; align-items: start; justify-content: space-between; gap: 0.75rem 2rem }
.sheet > header hgroup { flex: 1 1 18rem }
.sheet > footer { display: flex; flex-wrap: wrap; justify-content: end; gap: 0.5rem }
.sheet h2 { margin: 0; font-size: 1.5rem }

.prices { display: grid; grid-template-columns: repeat(2, minmax(0, 9rem)); align-items: end; gap: 0.75rem }
.cost input { width: 100%; min-width: 0; font-size: 1.25rem; font-weight: 600; text-align: end }

.share-bar { display: flex; gap: 2px; overflow: hidden; border-radius: var(--radius) }

.share-bar span {
  display: flex;
  flex-basis: 0;
  flex-wrap: wrap;
  justify-content: center;
  min-width: 0;
  height: 2.75rem;
  overflow: hidden;
  background: var(--glaze);
}

/* This fills the first line's height, so a name that doesn't fit beside it wraps out of sight. */
.share-bar span::before { content: ""; height: 100% }
.share-bar b { padding-inline: 0.15rem; color: #2a1c14; font-weight: 550; line-height: 2.75rem; white-space: nowrap }

.shares { --background: var(--card) }
.member { display: inline-flex; align-items: center; gap: 0.5rem; white-space: normal; overflow-wrap: anywhere }

/* The columns take just the room that they need, so a name or a mark wraps before a share is cut off. */
.shares table { table-layout: auto; width: 100%; min-width: 0 }
.shares :is(th, td) { width: auto; max-width: none }
.shares td:last-child { white-space: normal }
.shares td strong { white-space: nowrap }

.swatch {
  flex: none;
  width: 0.8rem;
  height: 0.8rem;
  background: var(--glaze);
  border-radius: 50%;
  print-color-adjust: exact;
}

.total {
  display: flex;
  justify-content: space-between;
  gap: 0.75rem;
  max-width: none;
  margin: 0;
  padding-top: 0.6rem;
  color: var(--muted-foreground);
}

.total strong { color: var(--foreground); font-size: 1.1rem }

.fired {
  display: grid;
  grid-template-columns: fit-content(40%) minmax(0, 1fr);
  align-items: baseline;
  gap: 0.3rem 1rem;
  margin: 0.75rem 0 0;
  overflow-wrap: anywhere;
}

.fired :is(dt, dd) { margin: 0 }
.fired dt { font-weight: 600 }

.step {
  display: grid;
  grid-template-columns: minmax(0, 2fr) minmax(0, 3fr);
  align-items: start;
  gap: 2rem;
}

.step, .bill { padding-top: 1rem; border-top: 1px solid var(--border); break-inside: avoid }
.step > svg { width: 100%; max-height: 22rem }
.guide h3 { margin: 0 0 0.4rem; font: 700 1.2rem var(--font-heading) }
.step p { margin: 0 0 0.6rem }
.step :is(ol, ul) { display: grid; gap: 0.3rem; margin: 0 0 0.75rem; padding-inline-start: 1.6rem; overflow-wrap: anywhere }
.step li::marker { font-weight: 700 }
.kiln-outline { fill: none; stroke: #b9aa92; stroke-width: 2; stroke-dasharray: 3 8 }

@media screen and (max-width: 560px) {
  .step { grid-template-columns: minmax(0, 1fr); gap: 0.75rem }

  /* Pieces and Part give way to the names and shares. */
  .shares :is(th, td):is(:nth-child(2), :nth-child(4)) { display: none }
  .shares :is(th, td):not(:first-child, :last-child) { padding-inline: 0 }
}

@media print {
  .sheet > :is(header, footer) button { display: none }
  .sheet { display: block; width: auto; margin: 0; padding: 0; border: 0 }
  .step { margin: 0.75rem 0 }
  .step > svg { max-height: 6.8cm }

  /* A dark kiln would soak the paper with ink. */
  .guide .chamber { fill: white }
  .guide .cutaway .post { fill: #d8c9b2 }
}
