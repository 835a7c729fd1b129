@import "stet/look";

@palette { color: #5b3fa8; gray: warm }

:root {
  --radius: 14px;
  --font-sans: ui-rounded, "Hiragino Maru Gothic ProN", Nunito, "Trebuchet MS", "Liberation Sans", sans-serif;
  --font-heading: "Iowan Old Style", "Palatino Linotype", Palatino, Georgia, "DejaVu Serif", serif;
  --ink: #3b2b3d;
  --soft-ink: #6b5868;
  --paper: #fffaf0;
  --blanket: #2c2552;
  --gold: #ffd166;
  --trouble: #b3261e;
  --beat: 0.4s; /* The time between one word flipping and the next. */
  --warning-height: 0px;
}

/* While anything is unsaved, the page, its dialogs and whatever is scrolled to keep below the
   warning. It takes more lines on a narrow screen, or with larger text. */
:root:has(#save-warning) {
  --warning-height: 2rem;
  scroll-padding-top: var(--warning-height);

  @media (max-width: 42em) { --warning-height: 2.5rem }
  @media (max-width: 19em) { --warning-height: 5.5rem }
}

dialog { top: var(--warning-height); max-height: calc(100% - var(--warning-height) - 2em - 6px) }
dialog::backdrop { top: var(--warning-height) }

body {
  min-height: 100dvh;
  padding-top: var(--warning-height);
  color: var(--ink);
  background:
    radial-gradient(circle, #ffffff1c 1.5px, transparent 2px) 0 0 / 46px 46px,
    radial-gradient(circle, #ffd16626 1.5px, transparent 2px) 23px 23px / 46px 46px,
    var(--blanket);
}

/* Each word has its own color, wherever it appears. */
.of-bat { --hue: #6a3fb5; --tint: #eadfff }
.of-pitcher { --hue: #1560a8; --tint: #d6eaff }
.of-trunk { --hue: #87500f; --tint: #fbe3bf }
.of-seal { --hue: #b02a37; --tint: #ffdcdc }
.of-crane { --hue: #0b6b66; --tint: #cdf1ea }
.of-mouse { --hue: #a52a78; --tint: #ffdcf1 }
.of-fan { --hue: #35690f; --tint: #dff2c4 }
.of-ruler { --hue: #735c00; --tint: #ffefa3 }

@media (prefers-reduced-motion: reduce) {
  *, ::before, ::after { animation: none !important; transition: none !important }
}
