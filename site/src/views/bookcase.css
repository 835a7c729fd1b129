.bookcase { --wood: #d99a55; width: min(1080px, 96vw); max-width: none; padding: 16px; scroll-padding-bottom: 70px; text-align: center; color: var(--ink); background: var(--paper) }
h2 { margin: 0; font-size: 1.6rem; font-style: italic }
p { margin: 4px 0 0; font: 1.05rem / 1.3 var(--font-heading); color: var(--soft-ink) }
.primary { position: sticky; bottom: 0; justify-self: center; min-height: 44px; font-size: 1rem; box-shadow: 0 2px 8px #0007 }

ul {
  display: grid;
  grid-template-columns: repeat(auto-fill, minmax(140px, 1fr));
  column-gap: 16px;
  min-height: 170px;
  margin: 12px 0;
  padding: 0 16px;
  overflow: clip;
  isolation: isolate;
  border: solid var(--wood);
  border-width: 20px 12px 10px;
  border-radius: 40px 40px 8px 8px;
  list-style: none;
  background: repeating-linear-gradient(90deg, #6b4226 0 58px, #57341d 58px 61px);
  box-shadow: inset 0 6px 12px #0007, 0 4px #9c6530;
}

li { display: grid; grid-template: 1fr auto / minmax(0, 1fr); margin: 0; padding-top: 18px }

.plank { position: relative; min-height: 18px }
.plank button { width: 100%; min-height: 44px; border: 6px solid var(--wood); border-radius: 14px; font-size: 0.9rem; text-align: center; color: var(--ink); background: #ffefd0 }

/* Each book's piece of plank casts a shadow of wood across the whole case, behind the buttons. */
.plank::before { content: ""; position: absolute; z-index: -1; inset: 0; background: var(--wood); box-shadow: 0 0 0 100vw var(--wood); clip-path: inset(0 -100vw) }

.cover {
  display: grid;
  grid-template: auto auto 1fr auto / minmax(0, 1fr);
  align-items: center;
  gap: 5px;
  padding: 8px 8px 8px 18px;
  border-radius: 4px 10px 10px 2px;
  font: 0.95rem / 1.15 var(--font-heading);
  text-align: center;
  white-space: normal;
  color: white;
  background: linear-gradient(90deg, #0005 9px, #fff4 9px 11px, transparent 11px) oklch(0.5 0.14 var(--binding));
  box-shadow: 3px 0 var(--paper), 5px 0 4px #0007;
  cursor: pointer;
}

.cover:hover { filter: brightness(1.12) }
.cover:focus-visible { outline: 4px solid var(--gold); outline-offset: 2px }
.book-number { justify-self: center; padding: 2px 10px; border-radius: 10px; font-weight: bold; color: var(--ink); background: var(--gold) }
b { font-style: italic }
small { font-size: 0.85rem; color: inherit }
.cover :global(.snapshot) { overflow: hidden; border: 2px solid var(--paper); border-radius: 6px }

/* Twelve pictures that all moved would be a lot to look at, and to draw. */
.cover :global(svg *) { animation: none !important }

@media (max-width: 560px) {
  .bookcase { padding: 12px 8px }
  ul { grid-template-columns: repeat(2, minmax(0, 1fr)); column-gap: 12px; padding: 0 10px 0 7px; border-inline-width: 7px }
  .cover { padding: 6px 5px 6px 15px; font-size: 0.85rem }
}
