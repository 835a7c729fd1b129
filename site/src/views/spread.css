.spread {
  display: grid;
  grid-template-columns: minmax(0, 56fr) minmax(0, 44fr);
  padding: 8px 10px 12px;
  border-radius: 18px;
  background: #c8493d;
  box-shadow: 0 10px 30px #0007, inset 0 -3px #0003;
}

.picture-side, .text-side {
  position: relative;
  background: var(--paper);
  box-shadow: 0 2px #d9c9ad, 0 4px var(--paper);
}

.picture-side { display: grid; align-items: center; overflow: hidden; border-radius: 10px 0 0 10px }

/* These two shadows make the fold in the middle of the book. */
.picture-side::after {
  content: "";
  position: absolute;
  inset: 0;
  background: linear-gradient(to left, #3b2b3d40, transparent 26px);
  pointer-events: none;
}

.text-side {
  display: grid;
  grid-template: auto 1fr auto / minmax(0, 1fr);
  gap: 4px;
  padding: 8px 26px 14px 36px;
  border-radius: 0 10px 10px 0;
  background-image: linear-gradient(to right, #3b2b3d2e, transparent 26px);
  perspective: 1400px;
}

.running-head { display: flex; align-items: center; justify-content: space-between; gap: 6px; min-height: 40px }
.running-head button { min-height: 40px; padding: 0 10px; border-radius: 20px; font-size: 0.9rem }
#book-number { font: italic 0.95rem var(--font-heading); color: var(--soft-ink) }

article {
  align-self: center;
  font: clamp(1.05rem, 1.55vw, 1.25rem) / 1.65 var(--font-heading);
  transform-origin: -36px 50%;
  animation: turn 0.45s ease-out;
}

@keyframes turn { from { transform: rotateY(-55deg); opacity: 0 } }

h2 { margin: 0 0 0.4em; font-size: 1.35em; font-style: italic; color: #b03a2e }
.sentence { margin: 0 -10px; padding: 0.28em 10px; border-radius: 10px; transition: background 0.3s }
.obstacle { position: relative; background: #ffe9e4; box-shadow: 0 0 0 2px var(--trouble) }

.obstacle::before {
  content: "";
  position: absolute;
  top: calc(50% - 12px);
  left: -20px;
  border: 12px solid transparent;
  border-left: 18px solid var(--trouble);
  animation: point 0.35s 8 alternate;
}

@keyframes point { to { translate: -8px } }

.the-end { margin: 0.2em 0 0; font-style: italic; font-weight: bold; text-align: center; color: #b03a2e }
.unbroken { white-space: nowrap }

.word {
  position: relative;
  display: inline-block;
  width: auto;
  padding: 0 0.35em;
  border-radius: 9px;
  font: inherit;
  font-weight: bold;
  line-height: 1.35;
  color: var(--hue);
  background: var(--tint);
  box-shadow: 0 2.5px var(--hue);
  cursor: pointer;
  transition: translate 0.1s, box-shadow 0.1s;
}

.word:hover { translate: 0 -1.5px; box-shadow: 0 4px var(--hue) }
.word:active { translate: 0 2px; box-shadow: 0 0.5px var(--hue) }

/* This keeps a raised word under a pointer at its bottom edge, or it would drop and rise forever. */
.word:hover::before { content: ""; position: absolute; inset: 0 0 -2px }

.pinned::after {
  content: "";
  position: absolute;
  top: -6px;
  right: -4px;
  width: 13px;
  height: 13px;
  border-radius: 50%;
  background: radial-gradient(circle at 35% 30%, #ffb3ad, var(--trouble) 55%);
  box-shadow: -1px 2px 2px #0006;
}

.rippling::before {
  content: "";
  position: absolute;
  inset: 0;
  border-radius: inherit;
  animation: ripple 0.8s calc(var(--turn) * var(--beat)) ease-out;
}

@keyframes ripple { from { box-shadow: 0 0 0 0 var(--hue) } to { box-shadow: 0 0 0 16px transparent } }

nav { display: flex; align-items: center; justify-content: space-between; gap: 6px }
nav > button { flex: none; min-width: 44px; min-height: 44px; border-radius: 22px; font-size: 1rem; font-weight: bold }
.numbers { display: flex; flex: 1; justify-content: center; min-width: 0 }

.page-number {
  display: grid;
  place-items: center;
  flex: 0 1 32px;
  min-width: 0;
  height: 32px;
  border-radius: 16px;
  font: bold 0.9rem var(--font-heading);
}

.page-number:disabled { opacity: 0.3 }
.page-number[aria-current="page"] { background: var(--gold) }

/* The picture, which is 10 by 7, takes the height that the toolbar, the fullest strip and the cards
   leave. So they all fit at 1280 by 800, and no word moves when the strip fills. */
@media (min-width: 1051px) {
  .spread { grid-template-columns: clamp(49%, (100dvh - var(--warning-height) - 360px) * 10 / 7, 56%) minmax(0, 1fr) }
  article { line-height: 1.5 }
}

@media (max-width: 860px) {
  .spread { grid-template-columns: minmax(0, 1fr); padding: 6px 6px 10px }
  .picture-side { border-radius: 12px 12px 0 0 }
  .picture-side::after { content: none }

  /* Every line here pushes the reasons for a flip further off a phone's screen. */
  .running-head { min-height: 0 }
  .text-side { padding: 6px 16px 12px; border-radius: 0 0 12px 12px; background-image: none }
}
