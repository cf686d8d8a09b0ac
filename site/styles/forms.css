/* The form for a piece, and the studio's settings. */

dialog.piece-form { width: min(36rem, 100vw - 1.5rem); max-width: none }
.piece-form form { gap: 0.75rem }
.piece-form footer { flex-wrap: wrap; align-items: center }
.piece-form .delete { margin-inline-end: auto; color: var(--destructive) }

.fields { display: flex; flex-wrap: wrap; gap: 0.75rem }
.fields > label { flex: 1 1 5.5rem; min-width: 0 }
.fields > .wider { flex: 2 1 9.5rem }
.fields :is(input, select) { width: 100%; min-width: 0 }
.fields + small { margin-top: -0.4rem }

fieldset.forms {
  display: grid;
  grid-template-columns: repeat(auto-fit, minmax(3.3rem, 1fr));
  gap: 0.2rem;
  padding: 0;
  border: 0;
}

.forms label {
  --glaze: #d9c6ab;
  position: relative;
  display: grid;
  grid-template-columns: 1fr;
  align-content: start;
  justify-items: center;
  gap: 0.2rem;
  padding: 0.35rem 0;
  font-size: 0.72rem;
  line-height: 1.15;
  text-align: center;
  border-radius: var(--radius);
  cursor: pointer;
}

.forms svg { width: 2.6rem }
.forms label:hover { background: var(--secondary) }
.forms label:has(:checked) { --glaze: #e58a68; color: var(--primary-text); background: var(--selected) }
.forms label:has(:focus-visible) { outline: 2px solid var(--ring) }

.kiln-form { max-width: none }
.kiln-form h3 { margin: 0.75rem 0 0; font: 700 1.1rem var(--font-heading) }
.kiln-form footer { align-items: center; justify-content: end }
.replaced { display: block }
.replaced ul { margin: 0.25rem 0 0 }

.post-rows {
  display: grid;
  grid-template-columns: repeat(auto-fill, minmax(14rem, 1fr));
  gap: 0.5rem 1.5rem;
  margin: 0;
  padding: 0;
  outline: none;
}

.post-rows li { display: flex; align-items: center; gap: 0.5rem }
.post-rows input { width: 4rem; text-align: end }
