#news { display: grid; align-items: center; min-height: 88px; outline: none }
p { margin: 0 }
small { display: block; font-size: 0.85rem; color: var(--soft-ink) }
.hint { font: italic 1.2rem / 1.4 var(--font-heading); text-align: center; color: var(--gold) }
.thumbnail { position: relative; display: flex; flex: none; width: 54px }

ol { display: flex; flex-wrap: wrap; justify-content: center; gap: 8px 18px; margin: 0; padding: 0 }

.domino {
  position: relative;
  display: flex;
  align-items: center;
  flex: 1 1 220px;
  gap: 8px;
  max-width: 380px;
  margin: 0;
  padding: 8px 10px;
  border-radius: 14px;
  line-height: 1.2;
  background: var(--paper);
  animation: topple 0.35s calc(var(--turn) * var(--beat)) ease-out backwards;
}

.domino b { font-size: 0.95rem; color: var(--hue) }

.domino + .domino::before {
  content: "";
  position: absolute;
  left: -14px;
  border: 8px solid transparent;
  border-left: 11px solid var(--gold);
}

.objection {
  display: flex;
  flex-wrap: wrap;
  align-items: center;
  gap: 8px 14px;
  padding: 8px 16px;
  border-radius: 14px;
  font-size: 1rem;
  line-height: 1.4;
  background: #ffe9e4;
  animation: shake 0.1s 4 alternate;
}

.objection b { color: var(--trouble) }
.objection button { min-height: 44px; font-size: 1rem }
.why { flex: 1 1 220px }
blockquote { margin: 0; padding: 0; border: 0; font: italic 1rem / 1.4 var(--font-heading); color: inherit }

.crossed-out::after {
  content: "";
  position: absolute;
  inset: -5px;
  border: 3px solid var(--trouble);
  border-radius: 50%;
  background: linear-gradient(45deg, transparent 48%, var(--trouble) 48% 52%, transparent 52%);
}

@keyframes topple { from { transform: translateX(-16px) rotate(-5deg); opacity: 0 } }
@keyframes shake { to { transform: translateX(-6px) } }

/* There's always room here for eight dominoes, which close up into two rows of four. */
@media (min-width: 1051px) {
  #news { min-height: 140px }
  ol { gap: 6px 14px }
  .crowded .domino { flex: 0 1 calc(25% - 11px); gap: 6px; min-height: 64px; padding: 2px 6px; line-height: 1.15 }
  .crowded .thumbnail { width: 42px }
  .crowded .domino b { font-size: 0.88rem }
}

@media (max-width: 560px) {
  .domino + .domino::before { content: none }
}
