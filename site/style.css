@import "stet/look";

@palette { color: #ffd23f; gray: cool }

.game {
  display: grid;
  grid-template-rows: auto minmax(0, 1fr) 180px auto;
  height: 100dvh;
  background: #0d1220;
}

canvas {
  display: block;
  width: 100%;
  height: 100%;
}
