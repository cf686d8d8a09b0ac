@import "stet/look";
@import "./styles/cart.css";
@import "./styles/drawings.css";
@import "./styles/forms.css";
@import "./styles/sheets.css";
@import "./styles/workbench.css";

@palette { color: #b8501e; gray: warm }

:root {
  --font-heading: "Iowan Old Style", "Palatino Linotype", Palatino, Georgia, serif;
  --paper: light-dark(#f7f1e8, #1b1715);
}

h2 { font-family: var(--font-heading); font-weight: 700 }
body { background: var(--paper) }

.top-bar {
  display: flex;
  align-items: center;
  gap: 0.5rem 1.5rem;
  min-height: 3.5rem;
  padding: 0 1rem;
  background: var(--card);
  border-bottom: 1px solid var(--border);
}

.top-bar h1 {
  display: flex;
  align-items: center;
  gap: 0.4rem;
  margin: 0;
  font-size: 1.3rem;
  white-space: nowrap;
}

.top-bar h1 svg { color: var(--primary) }

.app { display: grid; grid-template: auto minmax(0, 1fr) / minmax(0, 1fr) }

@media screen and (min-width: 1000px) and (min-height: 560px) {
  .app { height: 100dvh }
  .app > main { overflow-y: auto }
  [role="tabpanel"]:has(.workbench) { height: 100% }
}

.top-bar [role="tablist"] { align-self: stretch; border: 0; box-shadow: none }
[role="tabpanel"] { padding: 0 }

.notice { display: flex; align-items: center; max-width: none; margin: 0 }
.notice.alert { flex-wrap: wrap; justify-content: center; gap: 0.4rem 1rem; font-weight: 550; border-radius: 0 }

.top-bar .notice {
  gap: 0.4rem;
  margin-inline-start: auto;
  padding: 0.1rem 0.2rem 0.1rem 0.8rem;
  font-size: 0.85rem;
  background: var(--warning-soft);
  border-radius: 1rem;
}

.notice + .tools { margin: 0 }
.tools { display: flex; margin-inline-start: auto }

.help ol { display: grid; gap: 0.3rem; padding-inline-start: 1.25rem }

@media print {
  body { background: none }
  .app { display: block }
  .app :is(.top-bar, .notice) { display: none }
}

@media (max-width: 999px) {
  .top-bar { flex-wrap: wrap; gap: 0 1.5rem; padding-top: 0.4rem }
  .top-bar .notice { order: 2; flex-basis: 100%; margin: 0.4rem 0 }
  .top-bar .notice .icon, .top-bar .notice + .tools { margin-inline-start: auto }
}

@media (max-width: 680px) {
  .top-bar [role="tablist"] { order: 1; flex-basis: 100% }
  .top-bar [role="tab"] { flex: 1; justify-content: center }
}
