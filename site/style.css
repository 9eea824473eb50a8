@import "stet/look";

@palette { color: #f0b429; gray: cool }

.stage {
  position: relative;
  aspect-ratio: 8 / 5;
}

.screen {
  position: absolute;
  inset: 0;
  width: 100%;
  height: 100%;
}
