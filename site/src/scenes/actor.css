/* The things that a switch changes come out of their puffs of smoke one after another. */
.actor { --wait: calc(var(--turn) * var(--beat)); cursor: pointer; pointer-events: auto }
.arrival { animation: arrive 0.45s var(--wait) cubic-bezier(0.3, 1.5, 0.6, 1) backwards }
.puff { opacity: 0; pointer-events: none; animation: clear 0.4s var(--wait) ease-out backwards }

@media (hover: hover) {
  .actor:hover { filter: drop-shadow(0 0 6px white) }
}

.actor[data-doing="snore"] .motion { animation: breathe 1.6s ease-in-out infinite alternate }
.actor[data-doing="dance"] .motion { animation: dance 0.45s ease-in-out infinite alternate }
.actor[data-doing="squeal"] .motion { animation: shiver 0.1s 14 alternate }
.actor[data-doing="clap"] .motion,
.actor[data-doing="sneeze"] .motion { animation: breathe 0.25s 8 alternate }
.actor[data-doing="fly"] :global(.wing) { transform-origin: 18px -32px; animation: flap 0.25s infinite alternate }
.actor[data-doing="fly"] :global(.bird-wing) { transform-origin: 10px -116px; animation: beat 0.4s infinite alternate }
.actor[data-doing] :global(.blades) { animation: spin 0.5s linear infinite }

@keyframes arrive { from { transform: scale(0) } }
@keyframes clear { from { opacity: 1 } to { transform: scale(1.8) } }
@keyframes breathe { to { transform: scale(1.04, 0.97) } }
@keyframes dance { from { transform: rotate(-7deg) } 50% { transform: translateY(-12px) } to { transform: rotate(7deg) } }
@keyframes shiver { to { transform: translateX(4px) } }
@keyframes flap { from { transform: rotate(14deg) } to { transform: rotate(-20deg) } }
@keyframes beat { to { transform: rotate(70deg) scale(1.3) } }
@keyframes spin { to { transform: rotate(1turn) } }
