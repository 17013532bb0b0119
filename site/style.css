@import "stet/look";
@import "./styles/frame.css";
@import "./styles/cells.css";
@import "./styles/grid.css";
@import "./styles/workbench.css";
@import "./styles/words.css";
@import "./styles/translation.css";
@import "./styles/help.css";
@import "./styles/contrast.css";

@palette { color: #2f4a7c; gray: warm }

/* Indigo ink and celadon on mulberry paper. Vermilion is kept for what doesn't fit. */
:root {
  --font-verse: "Iowan Old Style", "Palatino Linotype", Palatino, Georgia, "Liberation Serif", "Noto Serif KR", AppleMyungjo, serif;
  --font-heading: var(--font-verse);
  --radius: 8px;

  --paper: light-dark(#f6f1e6, #17181c);
  --sheet: light-dark(#fffdf8, #212329);
  --rule: light-dark(#e2d9c6, #383b44);
  --ink: light-dark(#23252d, #ece7db);
  --faint-ink: light-dark(#686355, #aaa697);

  --strong: light-dark(#2b4272, #a9c0f0);
  --on-strong: light-dark(#fffdf8, #131a2b);
  --weak: light-dark(#d5e5dc, #2c433c);
  --either: light-dark(#f0dca8, #574821);
  --flaw: light-dark(#bb3517, #ff9678);
  --flaw-wash: light-dark(#fbe6de, #42231b);
  --good: light-dark(#226449, #8fd8b5);
  --good-wash: light-dark(#dcefe2, #1d3a2e);
}
