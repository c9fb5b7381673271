canvas {
  display: block;
  width: 100%;
  aspect-ratio: 1.6;
  border-radius: 0.9rem;
  box-shadow: 0 2px 10px #4a302033;
}
