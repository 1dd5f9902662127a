@import "stet/look";

@palette { color: #0f6f7c; gray: warm }

:root {
  --font-heading: "Iowan Old Style", "Palatino Linotype", Palatino, Georgia, "Liberation Serif", serif;
  --radius: 10px;
  --paper: #f0ece2;
  --panel: var(--background);
  --water: #0c3b45;
  --mist: #b5d3d3;
  --lamp: #f6c667;
  --hatch: color-mix(in srgb, var(--panel) 72%, transparent);
  --credit: #12714a;
  --caution: #9a4a06;
}

@media screen and (prefers-color-scheme: dark) {
  :root {
    --paper: #061114;
    --background: #0f1e22;
    --popover: #14262b;
    --secondary: #1f3439;
    --muted: #182b30;
    --border: #23373c;
    --credit: #6fd6a3;
    --caution: var(--lamp);
  }
}

html, body { background: var(--paper); }
h2, h3 { font-family: var(--font-heading); letter-spacing: 0; }

.masthead {
  color: #fff;
  color-scheme: dark;
  background: linear-gradient(#0a2a36, var(--water) 55%, #12525c);
}

.masthead > *, .content {
  box-sizing: border-box;
  max-width: 78rem;
  margin-inline: auto;
  padding-inline: clamp(0.9rem, 3vw, 2rem);
}

.bar { display: flex; align-items: center; gap: 0.25rem; padding-block: 0.8rem; }

.bar h1 {
  display: flex;
  align-items: center;
  gap: 0.5rem;
  margin: 0 auto 0 0;
  font-size: 1.15rem;
}

.bar h1 svg { color: var(--lamp); flex: none; }

.content {
  display: grid;
  grid-template-columns: minmax(0, 1fr);
  gap: 1.1rem;
  padding-block: 1rem 3rem;
}

.panel {
  display: flex;
  flex-direction: column;
  gap: 0.9rem;
  min-width: 0;
  padding: clamp(0.9rem, 2vw, 1.3rem);
  border: 1px solid var(--border);
  border-radius: 14px;
  background: var(--panel);
}

.panel > header { display: flex; flex-wrap: wrap; align-items: center; gap: 0.5rem; }
.panel > header > :first-child { margin-right: auto; }
.panel h2 { margin: 0; font-size: 1.3rem; }
.panel p { margin: 0; }

/* A cell with a title, and a detail under it. */
.titled { display: inline-grid; justify-items: start; line-height: 1.3; }
.titled small { color: var(--muted-foreground); font-weight: 400; }
.credit { color: var(--credit); }

.panel hgroup p { color: var(--muted-foreground); font-size: 0.85rem; }

/* A chart, with the questions about readings beside it. */
.beside { display: grid; grid-template-columns: minmax(0, 1fr) 23rem; gap: 1.1rem; }
@media (max-width: 940px) { .beside { grid-template-columns: minmax(0, 1fr); } }

.legend {
  display: flex;
  flex-wrap: wrap;
  gap: 0.2rem 0.9rem;
  margin: 0;
  padding: 0;
  font-size: 0.8rem;
}

.legend li { display: flex; align-items: center; gap: 0.35rem; margin: 0; }

[data-tier="0"] { --tier: #a9b2b3; }
[data-tier="1"] { --tier: #23899a; }
[data-tier="2"] { --tier: #e9a930; }
[data-tier="3"] { --tier: #d9553f; }
[data-tier="4"] { --tier: #a13a72; }
[data-tier="5"] { --tier: #6a55b5; }

p[data-tier]::before {
  content: "";
  flex: none;
  width: 0.6rem;
  height: 0.6rem;
  border-radius: 2px;
  background: var(--tier);
}

@media (min-width: 640px) { .titled.figures { justify-items: end; } }

.titled .note {
  width: max-content;
  max-width: 11.5rem;
  white-space: normal;
  overflow-wrap: anywhere;
}

.aside { color: var(--muted-foreground); font-weight: 400; text-decoration: line-through; }

.screen { display: grid; grid-template-columns: minmax(0, 1fr); gap: 1.1rem; padding: 0; }

.form-dialog { width: min(31rem, 100% - 2rem); }
dialog h2 { margin: 0; font-size: 1.35rem; }
.form-dialog footer { display: flex; flex-wrap: wrap; justify-content: end; }
.form-dialog footer > .apart { margin-right: auto; }
.fields {
  display: grid;
  grid-template-columns: repeat(auto-fit, minmax(8.5rem, 1fr));
  gap: 0.8rem;
  align-items: start;
}

.hint { margin: -0.4rem 0 0; color: var(--muted-foreground); font-size: 0.85rem; }

.halves {
  display: grid;
  grid-template-columns: minmax(0, 6fr) minmax(0, 5fr);
  gap: 1.1rem;
  align-items: start;
}

@media (max-width: 1100px) { .halves { grid-template-columns: minmax(0, 1fr); } }

.tab-row { display: flex; flex-wrap: wrap-reverse; align-items: center; gap: 0.5rem 1rem; }
.tab-row [role="tablist"] { flex: 1 1 auto; border: 0; box-shadow: none; }
.tab-row [role="tab"] { font-size: 1rem; }
.example-note {
  display: flex;
  flex-wrap: wrap;
  align-items: center;
  gap: 0.3rem 0.7rem;
  margin: 0;
}

.example-note button { background: var(--lamp); color: var(--water); font-weight: 600; }

.method {
  display: grid;
  grid-template-columns: repeat(auto-fit, minmax(15rem, 1fr));
  gap: 0.8rem 2rem;
  padding: 1rem 0.3rem 0;
  color: var(--muted-foreground);
  font-size: 0.85rem;
}

.method p { margin: 0; }
.method b { display: block; color: var(--foreground); }

@media print {
  html, body { background: none; }
  .tab-row, .method { display: none; }
  .masthead { print-color-adjust: exact; }

  /* With the letter open, it's all that's printed. */
  .page:has(.letter) :is(.masthead, .tools, #loose-ends) { display: none; }
  .page:has(.letter) :is(.content, .screen, .desk) { display: block; padding: 0; }
}

@page { margin: 20mm; }
