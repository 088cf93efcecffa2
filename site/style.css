@import "stet/look";

@palette { color: #8f2f22; gray: warm }

/* The page is an old book, so it's ink on paper whatever the device prefers. */
:root {
  color-scheme: light;
  --ink: #46341f;
  --faded-ink: #6d5a40;
  --red-ink: #8f2f22;
  --blue-ink: #2c5a66;
  --paper: #f4ead0;
  --fresh-paper: #fbf5e3;
  --rule: #c5b28a;
  --water: #c3d6cf;

  --font-sans: "Iowan Old Style", "Palatino Linotype", Palatino, Georgia, "Liberation Serif", serif;
  --font-heading: var(--font-sans);
  --font-size: 1rem;
  --radius: 3px;
}

/* The paper's colors are for a light page, which this always is. */
.light {
  --background: #f4ead0;
  --foreground: #46341f;
  --card: #fbf5e3;
  --popover: #fbf5e3;
  --muted: #ebdfc0;
  --secondary: #e2d0a4;
  --secondary-foreground: #46341f;
  --accent: #ebdfc0;
  --muted-foreground: #63513a;
  --primary-text: #8f2f22;
  --destructive: #8f2f22;
  --destructive-foreground: #fbf5e3;
  --selected: #ebdfc0;
  --warning: #6f4a00;
  --border: #d3c29c;
  --input: #7d6a4c;
}

html { background: #203c34 url(/marbling.svg) }
body { background: none; padding: clamp(6px, 1.6vw, 28px) }

h1, h2, h3 { font-weight: 400; letter-spacing: 0 }
h2 { margin: 0; font-size: 1.15rem; font-variant: small-caps; letter-spacing: 0.08em; color: var(--red-ink) }

/* Stet's own parts, in the book's colors. */
.toasts { --toasts-inset: auto auto 1rem 1rem }
.toast, .floating-panel { border: 1px solid var(--ink) }
dialog h2:has(+ p) { margin-bottom: 1rem }
dialog :is(h2, p) { overflow-wrap: anywhere }
.floating-panel .seal { font-size: 0.7rem }
.endpaper button {
  width: 1.5rem;
  min-width: 0;
  height: 1.5rem;
  min-height: 0;
  padding: 0;
  border: 1px solid var(--faded-ink);
  background: var(--fresh-paper);
  color: var(--ink);
}
.endpaper button:is(:disabled, [aria-disabled="true"]) { color: var(--rule); opacity: 1 }

/* The buttons go below the map, where they can't cover any of it. */
.endpaper .zoomable-buttons { position: static; justify-content: end; margin-top: 0.25rem }

/* On a phone the map starts close up, so it needs a taller frame. */
@media screen and (width < 768px) {
  .endpaper .zoomable-frame { min-height: min(27rem, 60svh) }
  .endpaper button { width: 2.25rem; height: 2.25rem }

  /* A finger slides a close-up map, so there has to be some page left to scroll by. */
  .endpaper.zoomed .zoomable-frame { max-height: 70svh }

  /* The frame grows again to show all, so the map has to go back to its middle. */
  .endpaper:not(.zoomed) .zoomable-picture { translate: none !important }
}

/* The page is scrolled to a mark that takes the focus, so that has to be in its place at once. */
.endpaper .zoomable-picture:has(:focus-visible) { transition: none }

/* The banner of a week to come mustn't cover whatever is scrolled to. */
html:has(.ahead-banner) { --under-banner: 3rem; scroll-padding-top: var(--under-banner) }

/* One tree's tooltip lies over its neighbors, and mustn't take their clicks. */
[role="tooltip"], .floating-panel:has([role="tooltip"]) { pointer-events: none }

@media print {
  html, body { background: none; padding: 0 }
  .endpaper .zoomable-picture { translate: none !important; scale: none !important; transition: none }
  .endpaper .zoomable-buttons, .remarks button, .deal-warning, .invitation, .legend p { display: none }
}
