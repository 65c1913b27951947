@import "stet/look";

@palette { color: #2f4a73; gray: warm }

:root {
  --font-heading: "Iowan Old Style", "Palatino Linotype", Palatino, Georgia, "Liberation Serif", serif;
  --font-size: 16px;
  --radius: 8px;

  --background: light-dark(#f8f4ea, #191816);
  --sheet: light-dark(#fdfbf5, #22211e);
  --rule: light-dark(#ddd3be, #403c34);

  --stone: light-dark(#efe2c3, #c9bb9b);
  --wall: light-dark(#e0cfa9, #a99a79);
  --stone-line: light-dark(#5b4c35, #332a1c);
  --soil: light-dark(#d9cdb6, #4a4236);
  --aisle: light-dark(#4a5468, #303849);

  --crack: light-dark(#c4321f, #e2452e);
  --stray: light-dark(#7a35b8, #9d5fe0);
  --missing: light-dark(#0c7483, #1592a5);
  --arrow: light-dark(#1d3a68, #2d6fd6);
  --gauge: #1c56b8;
  --ink: #2b2a27;
  --gold: #f2b632;
}

.page { max-width: 82rem; margin-inline: auto; padding: 1.25rem 2rem 2rem; }

.masthead { display: flex; flex-wrap: wrap; align-items: baseline; gap: 0.25rem 1.25rem; margin-bottom: 1rem; outline: none; }
.masthead h1 { font-size: 1.9rem; font-weight: 600; letter-spacing: -0.01em; }
.motto { flex: 1 1 auto; color: var(--muted-foreground); font: italic 1.1rem var(--font-heading); }

.desk {
  display: grid;
  grid-template: "sheet parts" auto "sheet panel" 1fr / minmax(0, 1fr) minmax(0, 1fr);
  gap: 1rem 2.25rem;
  align-items: start;
}

.parts { grid-area: parts; }

.sheet {
  --drawing-height: max(22rem, 100vh - 14.5rem);
  grid-area: sheet;
  position: sticky;
  top: 1rem;
  margin: 0;
  padding: 0.75rem 1rem;
  border: 1px solid var(--rule);
  border-radius: var(--radius);
  background: var(--sheet);
}

.sheet figcaption { display: grid; gap: 0.4rem; margin-top: 0.5rem; font-size: 0.85rem; text-align: center; color: var(--muted-foreground); }

.panel { grid-area: panel; padding: 0; display: grid; grid-template-columns: minmax(0, 1fr); gap: 1.25rem; }
.panel h2 { font: 600 1.8rem/1.15 var(--font-heading); letter-spacing: 0; }
.panel h3 { font: 600 1rem/1.4 var(--font-sans); }
:where(.page) :is(h2, h3, p, section) { margin: 0; }

.eyebrow { color: var(--muted-foreground); font-size: 0.75rem; font-weight: 600; letter-spacing: 0.08em; text-transform: uppercase; }
.caution { padding-top: 0.75rem; border-top: 1px solid var(--rule); color: var(--muted-foreground); font: italic 0.95rem/1.35 var(--font-heading); }

@media screen and (max-width: 52rem) {
  .page { padding: 0.75rem 1rem 2rem; }
  .masthead { margin-bottom: 0.25rem; }
  .masthead h1 { font-size: 1.45rem; }
  .motto { display: none; }
  .desk { grid-template: "parts" "sheet" "panel" / minmax(0, 1fr); gap: 0.75rem; }
  .sheet { --drawing-height: 40svh; position: static; padding: 0.25rem 0.5rem 0.5rem; }
  .parts { flex-wrap: wrap; gap: 0 0.9rem; }
  .parts [role="tab"] { font-size: 0.9rem; }
  .panel { gap: 1rem; }
  .panel h2 { font-size: 1.45rem; }
  .panel table { font-size: 0.85rem; }
  .panel :is(th, td) { padding-inline: 0.3rem; }
}

@media print {
  :root { --background: #fff; }
  .page { padding: 0 0.75rem; }
  .desk { display: block; }
  .parts, .motto { display: none; }
  .sheet { --drawing-height: 12.5cm; position: static; margin-bottom: 1rem; break-inside: avoid; }
  .panel button.primary { display: none; }
}
