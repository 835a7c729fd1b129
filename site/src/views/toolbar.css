.toolbar { display: flex; flex-wrap: wrap; gap: 6px }

.toolbar > :global(button) {
  min-height: 40px;
  border: 0;
  border-radius: 20px;
  font-size: 0.95rem;
  color: var(--paper);
  background: #ffffff24;
  box-shadow: none;
}

.toolbar > :global(button:hover:enabled) { background: #ffffff40 }
.toolbar > button.inviting:enabled { color: var(--ink); background: var(--gold) }

@media (max-width: 560px) {
  .toolbar { width: 100% }
  .toolbar > :global(button) { flex: auto; flex-direction: column; gap: 0; padding: 4px; border-radius: 12px; font-size: 0.8rem }
}
