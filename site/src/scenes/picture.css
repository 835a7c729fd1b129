/* Only the actors take taps, even where rain or a wave is drawn over them. */
svg { display: block; width: 100%; pointer-events: none; user-select: none; -webkit-tap-highlight-color: transparent }
