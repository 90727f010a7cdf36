@import "stet/look";

@palette { color: #17756b; gray: warm }

:root {
  --radius: 10px;
  --font-heading: ui-rounded, "Arial Rounded MT Bold", Nunito, var(--font-sans);

  /* Cards and sheets are paper, so they keep these colors in dark mode too. */
  --ink: #26211c;
  --faint-ink: #6b6259;
  --rule: #b9b0a5;
  --new-ink: #8a5200;
  --new-edge: #e0a020;
  --new-paper: #fff6dc;

  --desk: light-dark(#faf6ef, #181614);
}

body { background: var(--desk) }
