canvas {
  display: block;
  width: 100%;
  aspect-ratio: 1.6;
  border-radius: 0.9rem;
  box-shadow: 0 2px 10px #4a302033;
}

/* A finger scrolls the page, unless it's placing a shelter. */
canvas { touch-action: pan-y; }
.can-grab { cursor: pointer; }
.holding { cursor: grabbing; touch-action: none; }

#caption { min-height: 1.4em; color: var(--muted-foreground); }

@media (max-width: 700px) {
  #caption { min-height: 3em; }
}
