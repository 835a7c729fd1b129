main {
  display: grid;
  grid-template-columns: minmax(0, 1fr);
  gap: 12px;
  max-width: 1240px;
  margin: 0 auto;
  padding: 10px 20px 20px;
  color: var(--ink);
  background: none;
}

header { display: flex; flex-wrap: wrap; align-items: center; gap: 8px }
h1 { margin: 0 auto 0 0; font-size: 1.7rem; color: var(--paper) }
h1 em { color: var(--gold) }

@media (min-width: 1051px) {
  main { gap: 8px; padding-bottom: 8px }
}

@media (max-width: 860px) {
  main { padding: 10px 10px 20px }
}
