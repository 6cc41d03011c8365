@import "stet/look";

@palette { color: #ffd23f; gray: cool }

.game {
  display: grid;
  grid-template-rows: auto minmax(0, 1fr) auto;
  height: 100dvh;
  background: #0d1220;
}

#overview {
  display: block;
  width: 100%;
  height: 100%;
  object-fit: contain;
}
