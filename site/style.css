@import "stet/look";

@palette { color: #17707a; gray: warm }

.stage canvas { display: block; width: 100%; aspect-ratio: 1100 / 540 }
