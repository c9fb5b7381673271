@import "stet/look";

@palette { color: #2f7436; gray: warm }

:root {
  --font-heading: "Iowan Old Style", "Palatino Linotype", Georgia, serif;
  --radius: 0.6rem;
  --paper: #f7f0dd;
  --sheet: #fffcf3;
  --rule: #e3d8bb;
  --lawn: #2a6a31;
  --frost: #2d6796;
  --alarm: #b3362a;
}

body { background: var(--paper); }

.in-spring { --season: #6fb844; }
.in-summer { --season: #e9b31f; }
.in-autumn { --season: #d06f2c; }
.in-winter { --season: #5c9fd0; }

.company { max-width: 100rem; margin: 0 auto; padding: 0 1rem 1rem; }

.portrait { width: 2.6rem; flex: none; }

canvas { width: 100%; }
