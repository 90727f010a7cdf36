@import "stet/look";

@palette { color: #17756b; gray: warm }

:root {
  --radius: 10px;
  --font-heading: ui-rounded, "Arial Rounded MT Bold", Nunito, var(--font-sans);

  /* Cards and sheets are paper, so they keep these colors in dark mode too. */
  --ink: #26211c;
  --faint-ink: #6b6259;
  --rule: #b9b0a5;
  --paper-accent: #17756b;
  --motion: #d8401f;
  --new-ink: #8a5200;
  --new-edge: #e0a020;
  --new-paper: #fff6dc;

  --desk: light-dark(#faf6ef, #181614);
}

@media screen {
  body { background: var(--desk) }
}

@media print {
  html,
  body { background: white }

  .toasts,
  .floating-panel { display: none !important }
}

@page { margin: 12mm }

/* A cue has the same color wherever it's shown. Its face and its words tell it apart in gray. */
[data-face] {
  --cue-fill: oklch(0.93 0.055 var(--cue-hue));
  --cue-edge: oklch(0.55 0.13 var(--cue-hue));
}

[data-face="brows_up"] { --cue-hue: 235 }
[data-face="brows_down"] { --cue-hue: 305 }
[data-face="head_shake"] { --cue-hue: 20 }
[data-face="head_nod"] { --cue-hue: 150 }
[data-face="head_tilt"] { --cue-hue: 195 }
[data-face="eyes_wide"] { --cue-hue: 270 }
[data-face="cheeks_puffed"] { --cue-hue: 50 }
[data-face="lips_pursed"] { --cue-hue: 345 }
[data-face="smile"] { --cue-hue: 120 }
[data-face="other"] { --cue-hue: 175 }
