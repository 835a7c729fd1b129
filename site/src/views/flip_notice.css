.flip-notice {
  position: fixed;
  z-index: 1;
  bottom: 8px;
  left: 10px;
  justify-content: space-between;
  gap: 4px 10px;
  height: auto;
  min-height: 44px;
  padding: 3px 6px 3px 12px;
  border: 0;
  border-radius: 14px;
  font-size: 0.95rem;
  font-weight: bold;
  line-height: 1.2;
  text-align: left;
  white-space: normal;
  color: var(--ink);
  background: var(--gold);
  box-shadow: 0 2px 10px #0008;
}

b { flex: none; padding: 7px 12px; border-radius: 10px; color: var(--paper); background: var(--blanket) }

/* It keeps to the half of the screen that wasn't tapped. At the top, it lies over the title. */
@media (orientation: portrait) {
  .flip-notice { width: min(370px, 100% - 20px) }
  .high { top: calc(var(--warning-height) + 2px); bottom: auto }
}

/* On a wide screen a figure may reach from top to bottom, so the notice goes beside it. */
@media (orientation: landscape) {
  .flip-notice { flex-wrap: wrap; max-width: 26%; padding-block: 6px }
  .right { right: 10px; left: auto }
}
