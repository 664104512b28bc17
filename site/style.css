@import "stet/look";

@palette { color: #f2b84b; gray: cool }

:root {
  --font-heading: "Iowan Old Style", "Palatino Linotype", Palatino, Georgia, serif;
  --cream: #fbf1da;
  --gold: #f6c765;
  --night: rgb(8 24 33);
  --glass: rgb(8 24 33 / 0.8);
}

html, body { margin: 0; height: 100%; overflow: hidden; background: #143c4c; }
canvas { position: fixed; inset: 0; width: 100%; height: 100%; touch-action: none; cursor: crosshair; }

/* Only the buttons take the pointer, so that the lake can be painted under the words. */
.overlay { position: fixed; inset-inline: 0; display: flex; gap: 0.5rem 2rem; color: var(--cream); pointer-events: none; user-select: none; }
header.overlay { top: 0; padding: 1rem 1.4rem; justify-content: space-between; align-items: start; text-shadow: 0 1px 6px #04141c; background: linear-gradient(rgb(4 20 28 / 0.45), transparent); }
footer.overlay { bottom: 0; padding: 0.6rem; flex-direction: column; align-items: center; }

.title h1 { margin: 0; font-size: 1.75rem; font-style: italic; font-weight: 500; color: inherit; }
.title p { margin: 0.15rem 0 0; max-width: 19rem; font-size: 0.85rem; color: inherit; opacity: 0.9; }

/* The figures have a solid ground, since a candle would show through glass. */
.tally { display: flex; gap: 1.3rem; margin: 0; padding: 0.2rem 0.8rem 0.3rem; border-radius: 0.9rem; background: var(--night); text-align: center; white-space: nowrap; }
.tally div { display: flex; flex-direction: column-reverse; }
.tally dd { margin: 0; font: 1.4rem var(--font-heading); font-variant-numeric: lining-nums tabular-nums; color: var(--gold); }
.tally dt { font-size: 0.72rem; color: inherit; opacity: 0.9; }

.caption { margin: 0; padding: 0.3rem 0.9rem; border-radius: 1rem; background: var(--glass); font-size: 0.85rem; text-align: center; }

/* Undo stands beside the toolbar, or above its end if there's no room. */
.bars { display: flex; flex-wrap: wrap-reverse; justify-content: center; gap: 0.3rem 0.5rem; }
.undo { margin-inline-start: auto; }

.toolbar, .undo { display: flex; gap: 0.15rem; padding: 0.3rem; border-radius: 0.9rem; background: var(--glass); pointer-events: auto; }
.toolbar hr { width: 1px; height: auto; margin: 0.35rem 0.25rem; border: 0; background: rgb(255 255 255 / 0.2); }
:is(.toolbar, .undo) > button.ghost { color: var(--cream); }
.toolbar > button[aria-pressed="true"] { color: #2a1c04; background: var(--gold); }

/* A puzzle is fitted between the header and the footer, so they keep room for their longest words.
   Otherwise the maze would move under a finger whenever those changed. */
.puzzle #advice { min-height: 2lh; }
.puzzle footer.overlay { min-height: 7rem; justify-content: end; }

.toasts { --toasts-inset: auto 1rem 5rem auto; }
main:has(.undo) .toasts { --toasts-inset: auto 1rem 8.5rem auto; }

@media (max-width: 820px) {
  .toolbar > button { flex-direction: column; gap: 0.1rem; height: auto; min-width: 0; padding: 0.35rem 0.4rem; font-size: 0.65rem; line-height: 1.1; white-space: normal; justify-content: start; }
  .toolbar > button svg { width: 1.15rem; height: 1.15rem; }
}

@media (max-width: 600px) {
  header.overlay { flex-direction: column; align-items: center; gap: 0.2rem; padding: 0.5rem; text-align: center; }
  .title h1 { font-size: 1.35rem; }
  .tally dd { font-size: 1.1rem; }
}

/* In a short window, a second tap on New garden's menu would otherwise land on "Start over". */
@media (max-height: 700px) {
  dialog.confirm { margin-top: 0.5rem; }
  .confirm-buttons { justify-content: start; }
}

@media (max-height: 450px) {
  .puzzle h1 { display: none; }
  .puzzle header.overlay { padding-block: 0.4rem; }
}

@media (max-width: 480px) {
  .puzzle footer.overlay { min-height: 8.2rem; }
}

@media (max-width: 400px) {
  footer.overlay { padding-inline: 0.2rem; }
  .toolbar { gap: 0; }
  .toolbar > .primary + .primary { margin-inline-start: 0.15rem; }
  .toolbar hr { margin-inline: 0.1rem; }
  .toolbar > button { flex: 0 1 auto; min-width: min-content; padding-inline: 0.3rem; }
}

@media (max-width: 319px) {
  .tally { gap: 0.9rem; padding-inline: 0.6rem; }
  .toolbar > button { padding-inline: 0.22rem; }
}
