@import "stet/look";
@import "./layouts.css";

@palette { color: #0d7f93; gray: warm }

:root {
  --font-heading: "Iowan Old Style", "Palatino Linotype", Palatino, Georgia, serif;
  --radius: 10px;
}

body { background: light-dark(#f8f3e8, var(--background)) }

/* Each age has a color, and neighboring ages differ in lightness as well as in hue. */
.age-1 { --age: #f08a6c }
.age-2 { --age: #f7ce55 }
.age-3 { --age: #7cc47f }
.age-4 { --age: #f5a9c8 }
.age-5 { --age: #7fb2f0 }
.age-6 { --age: #d3e06a }
.age-7 { --age: #b79aec }
.age-8 { --age: #ffb25e }

.page {
  display: grid;
  grid-template: auto minmax(0, 1fr) / minmax(0, 1fr);
  gap: 12px;
  height: 100dvh;
  min-height: 560px;
  max-width: max(1500px, 93.75rem);
  margin-inline: auto;
  padding: 12px 20px 16px;
}

.desk { display: grid; grid-template-columns: minmax(0, 1fr) 21rem; gap: 12px }
.drawing { display: grid; grid-template: minmax(0, 1fr) auto / minmax(0, 1fr); gap: 12px }
.margin { display: flex; flex-direction: column; gap: 12px; overflow-y: auto }
.panel { border: 1px solid var(--border); border-radius: 14px; background: var(--card) }
