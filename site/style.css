@import "stet/look";

@palette { color: #3f4f86; gray: warm }

:root {
  --radius: 10px;
  --font-size: 16px;
  --font-heading: "Iowan Old Style", "Palatino Linotype", Palatino, Charter, Georgia, "Liberation Serif", serif;
  --paper: light-dark(#f7f2e8, #1b1917);
  --sheet: light-dark(#fffdf8, #24211e);
  --halo: light-dark(#f5ecd9, #2f2a24);
  --wood: light-dark(#ebcfa0, #d9b987);
  --wood-shade: light-dark(#d7b67f, #b8985f);
  --wood-edge: #86622f;
  --glide: 600ms ease-in-out;
}

html, body { background: var(--paper) }

h1, h2, h3 { font-family: var(--font-heading); font-weight: 500 }
h1 { font-size: clamp(1.7rem, 3.4vw, 2.4rem); line-height: 1.15; outline: none }
h2 { font-size: 1.45rem }
h3 { font-size: 1.15rem }

.page { max-width: 76rem; margin: 0 auto; padding: 0 clamp(1rem, 3vw, 2rem) 2rem }
.page > main { display: grid; grid-template-columns: minmax(0, 1fr); gap: 1.4rem; padding: 1.4rem 0 0 }
.page > footer { margin-top: 2.5rem; padding-top: 1rem; border-top: 1px solid var(--border); color: var(--muted-foreground); font-size: 0.85rem }
hgroup p { color: var(--muted-foreground); font-size: 1.05rem }

.masthead {
  display: flex;
  flex-wrap: wrap;
  align-items: center;
  gap: 0.5rem 1.5rem;
  padding: 0.8rem 0;
  border-bottom: 1px solid var(--border);
}

.masthead .title { flex: 1; margin: 0; font: italic 1.2rem var(--font-heading); white-space: nowrap }

/* A drawing on the left, and its words on the right. */
.spread { display: grid; grid-template-columns: minmax(0, 7fr) minmax(0, 5fr); gap: 2.2rem; align-items: start }
.plate { padding: 1.2rem; border: 1px solid var(--border); border-radius: 18px; background: var(--sheet) }
.drawing { display: grid; grid-template-columns: 1fr 1fr }
.caption { margin: 0.8rem 0 0; color: var(--muted-foreground); font-size: 0.92rem; text-align: center; text-wrap: balance }

@media (max-width: 56rem) {
  .spread { grid-template-columns: minmax(0, 1fr); gap: 1.2rem }
  .plate { padding: 0.8rem }
}

.eyebrow { color: var(--primary-text); font-size: 0.8rem; font-weight: 600; letter-spacing: 0.08em; text-transform: uppercase }
.advice { display: grid; gap: 0.4rem; outline: none; scroll-margin-top: 1rem }
.impasse { justify-items: center; gap: 0.8rem; padding: 3rem 1.5rem; text-align: center }
.impasse p { max-width: 36rem }
.advice > * { margin: 0 }
.advice h2 { font-size: 1.7rem; line-height: 1.15 }

/* A question may have a long name in it. */
dialog { overflow-wrap: anywhere }

/* A refusal may name 50 people. */
.toast { max-height: 60vh; overflow-y: auto; overflow-wrap: anywhere }

.slider { gap: 0.15rem }
.slider .line { display: flex; justify-content: space-between; gap: 1rem }
.slider b { font-weight: 600 }
.slider input { width: 100% }
.reading { color: var(--primary-text); font-weight: 600; font-variant-numeric: tabular-nums; white-space: nowrap }
.reading i { margin-left: 0.3rem; color: var(--muted-foreground); font-style: normal; font-weight: 400 }

/* Each prop has one color, wherever it's drawn or listed. */
[data-prop="mat"] { --cloth: #5b6472 }
[data-prop="chair"] { --cloth: #8a5a3c }
[data-prop="low_bench"] { --cloth: #a4633a }
[data-prop="high_bench"] { --cloth: #7d4a30 }
[data-prop="block"] { --cloth: #b98d5a }
[data-prop="blanket"] { --cloth: #7f9a72 }
[data-prop="flat_cushion"] { --cloth: #d9982f }
[data-prop="firm_cushion"] { --cloth: #465a9e }
[data-prop="soft_cushion"] { --cloth: #8e4668 }
[data-prop="knee_cushion"] { --cloth: #3f8c8c }
[data-prop="towel"] { --cloth: #d9806a }

@media print {
  html, body { background: none }
  .page { padding: 0; print-color-adjust: exact }
  .screen-only { display: none !important }
}
