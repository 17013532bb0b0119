/* A high-contrast theme would drop the fills and the rings, so they're drawn in its own colors.
   The beats go by shape: strong is full, either half full, weak empty, and optional dashed. */
@media (forced-colors: active) {
  .cell, .swatch, .pause.awkward {
    forced-color-adjust: none;
    --strong: CanvasText; --on-strong: Canvas; --weak: Canvas; --ink: CanvasText; --faint-ink: CanvasText;
    --flaw: LinkText; --flaw-wash: Canvas; --sheet: Canvas;
  }

  .cell { --either: linear-gradient(CanvasText 1.25rem, Canvas 0) }
  .swatch { --either: linear-gradient(CanvasText 50%, Canvas 0) }
  .cell[data-beat] { background: var(--fill); color: var(--on-fill); outline-color: Highlight }
  .cell::before { opacity: 1 }
  .cell[data-beat=either]::before { color: Canvas }

  .cell[data-beat]::after { content: ""; position: absolute; inset: 0; border-radius: inherit; opacity: 1; pointer-events: none }
  .cell[data-beat]::after, .swatch[data-beat] { border: 2px solid CanvasText }
  .cell[data-beat=optional]::after, .swatch[data-beat=optional] { border: 1px dashed CanvasText }

  .verdict.perfect { outline: 1px solid }
  .line-name .balance { color: inherit }
}
