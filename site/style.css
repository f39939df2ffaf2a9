@import "stet/look";

@palette { color: #f0a93b; gray: warm }

/* It's always night in a mine. */
:root {
  color-scheme: dark;
  --font-heading: "Iowan Old Style", "Palatino Linotype", Palatino, Georgia, "Liberation Serif", serif;
  --font-size: 15px;
  --radius: 10px;

  --rock: #150f0c;
  --timber: #241a15;
  --timber-edge: #453226;
  --lamp: #ffc46b;
  --ghost: #8ff5d2;
  --doom: #ff8266;
  --paper: #f3e7cf;
  --ink: #2b1d14;
}

body { background: var(--rock) }

.scene { display: block; width: 100%; user-select: none }
.prop text { fill: #1c120c; font: 700 14px var(--font-sans); text-anchor: middle }
.promise text { font: italic 700 17px var(--font-heading) }
