canvas {
  display: block;
  width: 100%;
  height: 100%;
  touch-action: none;
  cursor: grab;
}

canvas:focus-visible { outline-offset: -2px; }
.pointing { cursor: pointer; }
