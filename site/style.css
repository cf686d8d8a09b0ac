@import "stet/look";
@import "./styles/drawings.css";

@palette { color: #b8501e; gray: warm }

:root {
  --font-heading: "Iowan Old Style", "Palatino Linotype", Palatino, Georgia, serif;
  --paper: light-dark(#f7f1e8, #1b1715);
}

body { background: var(--paper) }

.top-bar {
  display: flex;
  align-items: center;
  gap: 0.5rem 1.5rem;
  min-height: 3.5rem;
  padding: 0 1rem;
  background: var(--card);
  border-bottom: 1px solid var(--border);
}

.top-bar h1 {
  display: flex;
  align-items: center;
  gap: 0.4rem;
  margin: 0;
  font-size: 1.3rem;
  white-space: nowrap;
}

.top-bar h1 svg { color: var(--primary) }

.workbench {
  display: grid;
  grid-template-columns: 20rem minmax(0, 1fr) 20rem;
}
