@import "stet/look";

@palette { color: #b86a00; gray: warm; buttons: ink }

:root {
  --radius: 12px;
  --font-heading: "Iowan Old Style", "Palatino Linotype", Palatino, Georgia, serif;
  --paper: light-dark(#faf3e3, #17120e);
  --panel: light-dark(#fffdf7, #241c16);
  --comb: #33231a;
  --cream: #fff7e2;
  --marked: #f7a8ff;
}

body { background: var(--paper) }

/* Anything that belongs to a site takes its colors from one of these. */
.oak { --site: #ffb627; --site-deep: #8a4a00; --site-text: light-dark(#955200, #ffc554) }
.tower { --site: #62c4ff; --site-deep: #124d85; --site-text: light-dark(#15619f, #84d0ff) }

@media (prefers-reduced-motion: reduce) {
  * { animation: none !important; transition: none !important }
}
