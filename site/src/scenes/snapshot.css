.snapshot { display: block }

/* A switch in the open book doesn't touch these figures, so they have no smoke to wait behind. */
.snapshot :global(.puff) { display: none }
.snapshot :global(.arrival) { animation-delay: 0s }
