@import "stet/look";

@palette { color: #5b3fa8; gray: warm }

:root {
  --font-heading: "Iowan Old Style", Palatino, "Palatino Linotype", Georgia, serif;
  --radius: 10px;
}

.park { position: relative; height: 100dvh; overflow: hidden }

#park { position: absolute; inset: 0; width: 100%; height: 100% }
