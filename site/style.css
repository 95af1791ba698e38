@import "stet/look";

@palette { color: #9c1420; gray: warm; buttons: ink }

/* Glare washes out grays and thin lines, so text is near black and edges are drawn in ink. */
:root {
  --ink: #17110c;
  --cherry: #9c1420;
  --leaf: #14532d;
  --rule: #a89f92;
  --parchment: #ebe4d6;
  --straw: #ffeeb8;
  --thumb: 48px;
  --margin: clamp(0.75rem, 2vw, 1.5rem);

  --muted-foreground: light-dark(#443c33, #d6cfc4);
  --radius: 10px;
  --font-size: 1rem;
  --font-heading: Charter, "Bitstream Charter", "Sitka Text", Cambria, "Noto Serif", serif;

  font-size: 112.5%;
  scroll-padding-bottom: 8rem;
}

/* What's scrolled into view stays clear of a warning along the top. */
:root:has(.unsaved) { scroll-padding-top: 6rem }

/* Without "only", a browser that darkens pages by itself, as Chrome can on Android, still would. */
:root, .light { color-scheme: only light }

body {
  color: var(--ink);
  font-variant-numeric: lining-nums tabular-nums;
  line-height: 1.35;
}

h1, h2, h3, p { margin: 0 }
h2 { font-family: var(--font-heading); font-weight: 700 }

button, input, select {
  min-width: var(--thumb);
  min-height: var(--thumb);
  font-size: 1rem;
  touch-action: manipulation;
}

button:where(:not(.plain, .ghost, th *)), input, select {
  border: 2px solid var(--ink);
  box-shadow: none;
}

button:where(:not(.plain, .ghost, .primary, th *, :hover, :active)) {
  background-color: white;
  color: var(--ink);
}

/* Hatching always means that something hasn't been measured. */
.hatched {
  background: repeating-linear-gradient(-45deg, currentColor 0 2px, white 2px 6px);
  box-shadow: inset 0 0 0 1px currentColor;
}

:root:has(:modal) { overflow: hidden }

dialog { border: 2px solid var(--ink); overflow-wrap: anywhere }
dialog h2 { margin-bottom: 0.8rem; font-size: 1.6rem; font-weight: 700 }

/* Save stays in sight while a long form scrolls. */
dialog:has(footer) { padding-bottom: 0; scroll-padding-bottom: 6rem }
dialog footer { position: sticky; bottom: 0; padding-block: 0.8rem; background: white }
dialog footer button { min-width: 6rem }
label { align-content: start; font-size: 1rem }
.field-error, .form-error { color: var(--cherry); font-size: 0.9rem; font-weight: 700 }

dialog:has(.fields) { width: min(62rem, 100vw - 1rem); max-width: none }
dialog footer .aside { margin-inline-end: auto }

.fields {
  display: grid;
  grid-template-columns: repeat(auto-fill, minmax(12.5rem, 1fr));
  gap: 0.6rem 0.8rem;
  margin: 0;
  padding: 0;
  border: 0;
}

.fields legend { color: var(--cherry); font: 700 1.15rem var(--font-heading) }

/* What she has typed and not saved. */
.draft:has(dl) { padding: 0.6rem 0.8rem; border: 2px dashed var(--ink); border-radius: var(--radius) }
.draft dl { display: grid; grid-template-columns: fit-content(50%) 1fr; gap: 0 1rem; margin-block: 0.4rem }
.draft :is(dt, dd) { margin: 0; font-size: 1rem; overflow-wrap: anywhere }
.draft button { margin-inline-end: 0.5rem }

/* Toasts, and Stet's own notices, stay clear of the weights along the bottom. */
#notices { bottom: 7rem }
.toasts { --toasts-inset: auto 1rem 7rem auto }
.toast { border: 2px solid var(--ink); font-size: 1rem }
#notices button { padding-inline: 0.6rem; text-decoration: none }

/* A form makes room above itself for a notice, such as that it can't be kept. */
dialog #notices { top: 0.25rem; bottom: auto }
dialog:has(#notices) { max-height: calc(100dvh - 12rem) }
