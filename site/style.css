@import "stet/look";

@palette { color: #0f7fa8 }

/* art/stage.stet draws to these proportions. */
canvas { display: block; width: 100%; aspect-ratio: 28 / 14.5; contain: size }
