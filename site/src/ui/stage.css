/* The whole garden fits the height of the screen, even on a phone that's on its side. */
canvas {
  display: block;
  width: 100%;
  max-width: calc((100svh - 1rem) * 1.6);
  margin-inline: auto;
  aspect-ratio: 1.6;
  border-radius: 0.9rem;
  box-shadow: 0 2px 10px #4a302033;
  -webkit-tap-highlight-color: transparent;
}

/* Fingers scroll the page, whatever is in hand. Without pinch-zoom, two would count as a drag. */
canvas { touch-action: pan-y pinch-zoom; }
.can-grab { cursor: pointer; }
.holding { cursor: grabbing; }

#caption { min-height: 1.4em; color: var(--muted-foreground); }

@media (max-width: 700px) {
  #caption { min-height: 3em; }
}
