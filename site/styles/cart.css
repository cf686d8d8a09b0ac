/* The cart of waiting pieces, and those that are out for glazing. */

.cart {
  display: flex;
  flex-direction: column;
  background: var(--card);
  border-inline-end: 1px solid var(--border);
  outline: none;
}

.cart > header { display: flex; align-items: center; justify-content: space-between; padding: 0.75rem 1rem 0.5rem }
.cart h2 { margin: 0; font-size: 1.35rem }
.cart h2 small { font: 0.85rem var(--font-sans) }
.cart > input { width: auto; margin: 0 1rem 0.25rem }
.cart > footer { display: grid; padding: 0.6rem 1rem; border-top: 1px solid var(--border) }

.cart-lists { flex: 1; min-height: 0; padding: 0 0.5rem 0.5rem; overflow-y: auto }
.cart .cart-lists h3 { margin: 0.75rem 0.5rem 0.25rem }
.cart-lists ul { margin: 0; padding: 0 }
.cart-lists .empty { margin: 1rem 0.5rem }

.waiting, .bisqued {
  display: flex;
  align-items: center;
  gap: 0.6rem;
  padding: 0.35rem 0.5rem;
  line-height: 1.3;
  border-radius: var(--radius);
  user-select: none;
}

.waiting:hover { background: var(--secondary) }
:is(.waiting, .bisqued) > div { display: grid; flex: 1; min-width: 0 }
.cart :is(strong, .facts) { overflow: hidden; text-overflow: ellipsis; white-space: nowrap }
.cart .title { display: flex; align-items: center; gap: 0.15rem; min-width: 0 }
.cart .title button { flex: none; margin-block: -0.4rem; color: var(--muted-foreground) }
.cart .title svg { width: 0.8rem; height: 0.8rem }
.thumbnail { flex: none; width: 2.75rem; height: 2.75rem }

.tags { display: flex; gap: 0.6rem; color: var(--muted-foreground); white-space: nowrap }
.tags span { display: inline-flex; align-items: center; gap: 0.2rem }
.tags svg { width: 0.8rem; height: 0.8rem }
.wait.long { color: var(--primary-text); font-weight: 600 }
.fits { color: var(--success); font-weight: 600 }

/* However many are out, the cart keeps most of its column. */
.out { display: flex; flex: none; flex-direction: column; max-height: 40%; border-top: 1px solid var(--border); outline: none }
.cart .out h3 { margin: 0; letter-spacing: normal; text-transform: none }

.out h3 button {
  display: flex;
  align-items: center;
  justify-content: start;
  gap: 0.4rem;
  width: 100%;
  padding: 0.6rem 1rem;
  font: 600 0.95rem var(--font-sans);
  color: var(--foreground);
  opacity: 1;
}

.out :is(h3, h4) small { font-weight: 400; white-space: nowrap }
.out-lists { min-height: 0; padding: 0 0.5rem 0.5rem; overflow-y: auto }
.out-lists > p { margin: 0 0.5rem; font-size: 0.85rem }
.out-lists header { display: flex; align-items: center; justify-content: space-between; gap: 0.5rem; padding-inline: 0.5rem }
.out-lists header button { flex: none }
.out-lists h4 { min-width: 0; margin: 0; font-size: 0.9rem; overflow-wrap: anywhere }
.out-lists ul { margin: 0 0 0.4rem; padding: 0 }
