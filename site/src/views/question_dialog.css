.question { display: contents; --top: calc(var(--warning-height) + 8px); --right: 8px; --bottom: 8px; --left: 8px; --finger: 24px }

/* The question is centered in what these leave of the screen, and scrolls if it doesn't fit. */
.aside :global(dialog) {
  inset: var(--top) var(--right) var(--bottom) var(--left);
  max-width: calc(100% - var(--left) - var(--right));
  max-height: calc(100% - var(--top) - var(--bottom));
  padding: 16px;
}

.aside :global(button) { min-height: 44px }

@media (orientation: portrait) {
  .aside.high { --bottom: calc(100% - var(--y) + var(--finger)) }
  .aside:not(.high) { --top: calc(var(--y) + var(--finger)) }
}

@media (orientation: landscape) {
  .aside.right { --left: calc(var(--x) + var(--finger)) }
  .aside:not(.right) { --right: calc(100% - var(--x) + var(--finger)) }
}
