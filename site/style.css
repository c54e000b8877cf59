@import "stet/look";
@import "./drawings.css";

@palette { color: #1f5f8b; gray: warm }

:root {
  --font-heading: "Iowan Old Style", "Palatino Linotype", Palatino, Georgia, "Liberation Serif", serif;
  --font-size: 14px;
  --radius: 6px;
  --desk: light-dark(#f3eee4, #181614);
  --paper: light-dark(#fffdf8, #221f1c);
}

html, body { background: var(--desk) }
h1, h2, h3 { font-family: var(--font-heading); letter-spacing: 0 }
h1 { font-size: 1.45rem; margin: 0 }
h2 { font-size: 1.2rem; margin: 0 }
h3 { font-size: 1.1rem; margin: 0 }

.masthead {
  display: flex;
  flex-wrap: wrap;
  align-items: center;
  gap: 0.5rem 0.75rem;
  padding: 0.6rem 1rem;
  border-bottom: 1px solid var(--border);
  background: var(--paper);
}

.masthead .row { --gap: 0.25rem; margin-left: auto }

.workshop { display: grid; grid-template-columns: 284px minmax(0, 1fr); align-items: start; max-width: 1900px; margin: auto }

.bench {
  display: grid;
  grid-template-columns: repeat(2, minmax(0, 1fr));
  align-content: start;
  gap: 0.75rem;
  padding: 0.75rem;
}

.panel {
  display: flex;
  flex-direction: column;
  gap: 0.4rem;
  min-width: 0;
  padding: 0.75rem 0.9rem;
  border: 1px solid var(--border);
  border-radius: 8px;
  background: var(--paper);
}

.panel > header {
  display: flex;
  flex-wrap: wrap;
  align-items: baseline;
  gap: 0.2rem 0.7rem;
}

.panel p { margin: 0 }
.panel > header p, .note { color: var(--muted-foreground); font-size: 0.8rem }
.whole-row { grid-column: 1 / -1 }
.stepper { display: grid; grid-template-columns: 1fr auto auto; align-items: center }
.fault { color: var(--fault); font-weight: 600 }

.compact, .compact tr { --row-background: var(--paper) }
.compact { border: 0; border-radius: 0; background: none; font-variant-numeric: tabular-nums }
.compact table { width: 100%; min-width: 0 !important; table-layout: auto }
.compact :is(td, th) { height: auto; padding: 0.15rem 0.25rem; background: none; white-space: nowrap }

.sheets { display: grid; grid-template-columns: repeat(auto-fill, minmax(min(340px, 100%), 1fr)); gap: 0.75rem; margin-top: 0.75rem }
.sheets > header p { max-width: 50rem; margin: 0.25rem 0 0 }
.tables { display: grid; grid-template-columns: repeat(auto-fit, minmax(min(310px, 100%), 1fr)); align-items: start; gap: 0.75rem 1.5rem }

.timber { display: flex; flex-wrap: wrap; gap: 0.4rem 1rem }
.timber label { display: flex; align-items: center; gap: 0.4rem; font-weight: 400 }
.timber [type="number"] { width: 4rem }

/* With no room for the fields at the side, they go below the drawings that they change. */
@media screen and (max-width: 1000px) {
  .workshop { grid-template-columns: repeat(2, minmax(0, 1fr)); align-items: stretch; gap: 0.5rem; padding: 0.5rem }
  .workshop > aside { grid-column: 1 / -1; order: 1 }
  .bench { display: contents }
  #model, #list, .sheets { order: 2 }
}

@media screen and (max-width: 700px) {
  h1 { font-size: 1.2rem }
  .workshop { grid-template-columns: minmax(0, 1fr) }
  #plan, .verdict { order: -1 }
  .compact :is(td, th) { font-size: 0.8rem }
  .of-string { white-space: normal }
}

@media print {
  :root { --desk: white; --paper: white; --font-size: 12px }
  .masthead .row, aside.panel, .panel header button, .hint, .bearing, .timber { display: none }
  .handle { visibility: hidden }
  .workshop { display: block }
  .sheets { grid-template-columns: repeat(2, minmax(0, 1fr)); break-before: page }
  .panel { break-inside: avoid }
}
