ul { display: grid; grid-template-columns: repeat(8, minmax(0, 1fr)); gap: 8px; margin: 0; padding: 0; list-style: none }
li { position: relative; display: grid; place-items: center; margin: 0; padding: 6px; border-radius: 14px }

.stranger { border: 2px dashed #ffffff38; font: bold 2rem var(--font-heading); color: #ffffff70 }
.member { grid-template: auto 66px 1fr / minmax(0, 1fr); background: var(--tint); transition: box-shadow 0.3s }
.changed { box-shadow: 0 0 0 3px var(--gold) }
b { font: bold 1.05rem var(--font-heading); color: var(--hue) }
.meaning { font-size: 0.85rem; line-height: 1.2; text-align: center }

.senses { display: flex; align-items: center; justify-content: center; width: 100% }
.sense { display: flex; align-items: center; flex: 0 1 36px; min-width: 0; height: 62px; opacity: 0.55; transition: flex-basis 0.3s, opacity 0.3s }
.sense:hover { opacity: 0.85 }
.sense[aria-pressed="true"] { flex-basis: 62px; opacity: 1 }

.pin {
  position: absolute;
  top: -5px;
  right: -2px;
  display: grid;
  place-items: center;
  width: 36px;
  height: 36px;
  border-radius: 50%;
  font-size: 1.1rem;
  color: var(--soft-ink);
  background: var(--paper);
  box-shadow: 0 0 4px #0005;
  rotate: 40deg;
  transition: rotate 0.2s;
}

.pin[aria-pressed="true"] { color: white; background: var(--trouble); rotate: 0deg }

@media (max-width: 1050px) {
  ul { grid-template-columns: repeat(4, minmax(0, 1fr)) }
}

@media (max-width: 560px) {
  ul { grid-template-columns: repeat(2, minmax(0, 1fr)) }
}
