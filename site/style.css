@import "stet/look";

@palette { color: #3f4f86; gray: warm }

:root {
  --radius: 10px;
  --font-size: 16px;
  --font-heading: "Iowan Old Style", "Palatino Linotype", Palatino, Charter, Georgia, "Liberation Serif", serif;
  --paper: light-dark(#f7f2e8, #1b1917);
  --sheet: light-dark(#fffdf8, #24211e);
  --halo: light-dark(#f5ecd9, #2f2a24);
  --wood: light-dark(#ebcfa0, #d9b987);
  --wood-shade: light-dark(#d7b67f, #b8985f);
  --wood-edge: #86622f;
  --glide: 600ms ease-in-out;
}

html, body { background: var(--paper) }

/* Each prop has one color, wherever it's drawn or listed. */
[data-prop="mat"] { --cloth: #5b6472 }
[data-prop="chair"] { --cloth: #8a5a3c }
[data-prop="low_bench"] { --cloth: #a4633a }
[data-prop="high_bench"] { --cloth: #7d4a30 }
[data-prop="block"] { --cloth: #b98d5a }
[data-prop="blanket"] { --cloth: #7f9a72 }
[data-prop="flat_cushion"] { --cloth: #d9982f }
[data-prop="firm_cushion"] { --cloth: #465a9e }
[data-prop="soft_cushion"] { --cloth: #8e4668 }
[data-prop="knee_cushion"] { --cloth: #3f8c8c }
[data-prop="towel"] { --cloth: #d9806a }
