/* Every rule that depends on the window's size. The views' own sheets give the full layout, which is
   for a large window, and each layout here changes that. A window takes all of those that fit it.

     Layout     Window                                    What changes
     Medium     up to 60rem wide, and at least 31 high    The picture starts below the header.
     Narrow     up to 44rem wide                          Play and Share are just icons.
     Phone      up to 35rem wide                          The shelf gets a row of its own.
     Smallest   up to 24rem wide                          The legend runs under Play.
     Low        up to 31rem high                          There's no hint.
     Sideways   low, and at least 35rem wide              The toolbar stands beside the rings.
     Lowest     up to 22rem high                          A link's rings say only "Go to my own".

   Stet's look also hides what's `wide-only`, up to 48rem. src/windows.tests has these sizes too.
   The views' sheets come after this one, so each selector begins with `main` to outrank them. */

/* Medium */
@media (max-width: 60rem) and (min-height: 31rem) {
  main .stage { margin-top: 3.5rem }
}

/* Narrow */
@media (max-width: 44rem) {
  main > header { gap: 0; padding: 0.9rem }
  main h1 { font-size: min(0.85rem, 3.6vw); white-space: nowrap }
  main .toasts { --toasts-inset: 4rem 0.9rem auto auto }

  main .tools { gap: 0 }
  main .tools button { width: min(2.35rem, 10.5vw); min-width: 0; padding: 0 }
  main :is(.play, .share) svg { margin: 0 }

  main .dock { gap: 0.4rem; padding: 0 0.9rem 0.6rem }
  main .hint { height: 2.5rem; font-size: 1.05rem; text-wrap: balance }
  main .transport { column-gap: 0.75rem }
  main .play { width: 2.75rem; padding: 0 }
  main .new { padding-inline: 0.6rem }
}

/* Phone */
@media (max-width: 35rem) {
  main .desk {
    --row: 2.25rem;
    grid-template: "shelf shelf shelf" var(--row) "controls controls order" var(--row) "new words words" var(--row) / auto minmax(0, 1fr) 22%;
    gap: 0.25rem 0.4rem;
  }

  main .controls > button:not(.color) { font-size: 0.8rem }
  main .controls .complaint { inset-inline: 0 auto }
  main .order { padding-inline: 0.2rem; font-size: 0.8rem }
}

/* Smallest. The legend is too long to fit beside Play, and the box for typing gets what room its
   neighbors can spare. */
@media (max-width: 24rem) {
  main .play { grid-row: auto }
  main .legend { grid-column: 1 / -1; gap: 0 }

  main .new, main .words button { padding-inline: 0.4rem; font-size: 0.8rem }
  main .new svg { display: none }
  main .words { gap: 0.4rem }
  main .words input { padding-inline: 0.5rem }
}

/* Low. A phone on its side needs all of its height for the picture. */
@media (max-height: 31rem) {
  main .dock { gap: 0.2rem; padding-bottom: 0.3rem }
  main .hint { display: none }
  main .desk { --row: 2.25rem; row-gap: 0.2rem }
}

/* Sideways. The empty sky is beside the rings, and not above them. */
@media (max-height: 31rem) and (min-width: 35rem) {
  main > header { padding: 0.6rem 1rem }
  main h1 { font-size: 0.85rem }
  main .tools { flex-wrap: wrap; justify-content: end; width: 6.5rem }
  main .guest { width: 6.5rem }
}

/* Lowest */
@media (max-height: 22rem) {
  main .desk { --row: 2rem }
}

/* These words are unseen unless there's room for them: the buttons' above the narrow layout, and a
   link's above the lowest, where a second line would reach the timeline. Unlike `display: none`, this
   leaves them for a screen reader. */
main :is(.play, .share, .guest) span { position: absolute; opacity: 0; font-size: 0 }
@media (width > 44rem) { main :is(.play, .share) span { all: revert-layer } }
@media (height > 22rem) { main .guest span { all: revert-layer } }

/* A dragged pin's number travels just above the timeline, and what lies there makes way for it. That's
   the hint, or in a low window the notice of an unsent reply if it's narrow, and the way back to one's
   own rings if it's sideways. */
main.aiming .hint { visibility: hidden }
@media (max-height: 31rem) and (max-width: 44rem) { main.aiming .unsent { translate: 0 -2.1rem } }
@media (max-height: 31rem) and (min-width: 35rem) { main.aiming .guest { visibility: hidden } }
