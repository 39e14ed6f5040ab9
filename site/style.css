@import "stet/look";

@palette { color: #1f5560; gray: warm }

/* The colors are an editor's tools: a highlighter to clip, a red pencil to cut and blue ink to add. */
:root {
  --font-book: "Iowan Old Style", Charter, "Palatino Linotype", Georgia, "Liberation Serif", serif;
  --font-heading: var(--font-book);
  --radius: 6px;
  --desk: light-dark(#ebe5d9, #161412);
  --paper: light-dark(#fffdf7, #26231f);
  --paper-shadow: 0 1px 2px #2b1d0a26, 0 6px 18px #2b1d0a14;
  --highlight: light-dark(#ffe37e, #6b5612);
  --highlight-faint: light-dark(#fcf2c8, #403716);
  --pencil: light-dark(#b8321f, #ff9583);
  --pencil-faint: light-dark(#fde7e1, #4a2019);
  --ink: light-dark(#1d4fae, #9dbfff);
  --ink-faint: light-dark(#dde8fd, #21355c);
}

h2 { font-family: var(--font-book); font-size: 1.35rem }
