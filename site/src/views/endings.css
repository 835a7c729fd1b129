.album { width: min(800px, 94vw); max-width: none; text-align: center; color: var(--ink); background: var(--paper) }
h2 { font-size: 1.6rem; font-style: italic }
ul { display: flex; flex-wrap: wrap; justify-content: center; gap: 16px; margin: 16px 0; padding: 0 }
li { display: grid; align-content: start; gap: 6px; width: 230px; margin: 0; font: 1rem / 1.3 var(--font-heading) }
button { justify-self: center; min-height: 44px; font-size: 1rem }
.frame { overflow: hidden; aspect-ratio: 10 / 7; border-radius: 12px }
.missing { display: grid; place-items: center; font-size: 3rem; font-weight: bold; color: #8d7bbd; background: #ebe3f7 }
.clue { font-style: italic; color: var(--soft-ink) }
