# Reviews

## 2027-01-09, at 55f4fdc

I drove the built page in Chromium, by mouse, keyboard and simulated touch. I found three bugs. None
loses a saved message or breaks a proved rule.

### Bugs, worst first

**1. With a moment typed and not entered, a line that begins off the rings is lost.**

- Input: on a new page at 1280 by 800, write HI, which lies at 1. Type 100 in the field between Earlier
  and Later, without Enter. Press the mouse on the globe or the sky, drag across the rings, and let go.
- Right: the line joins HI, which stays at 1. README.md says that a line that's begun drops what was
  typed, and that a line is dropped only if a link is followed or left. The same stroke is kept if
  nothing was typed, if it begins on the rings, or if a finger draws it.
- Seen: the whole stroke leaves no ink, nothing says why, and HI moves to 100.
- A pin's drag is lost in the same way. Type 100, and drag HI's pin to 60 by mouse: HI ends at 100,
  where a finger puts it at 60.

**2. A quick drag of a pin can move nothing.**

- Input: on a new page at 1280 by 800, write HI. Press its pin, move the mouse to moment 60 in one
  movement, and let go.
- Right: the pin's number reads 60, and HI moves there (README.md's "Drag a pin", and the ticket's case 8).
- Seen: the number reads 1 for as long as the pointer rests at 60, and HI stays at 1 after the drop.
- An ordinary finger meets this on a slow device. At 390 by 800, with the processor slowed six times,
  write WILL, YOU, MARRY and ME?, and drag WILL's pin from 1 to 10 in 0.2 seconds, with a touch event
  every 16 ms. WILL stayed at 1 in all three tries. Slowed four times, it stayed in one try of two.
  Drags of half a second worked, and so did all such drags at full speed.

**3. In a high-contrast theme, the timeline and the swatches can't be seen.**

- Input: turn on forced colors, light or dark, as Windows' contrast themes do. I used Chromium's
  emulation of `forced-colors: active`. Write HI, and open its colors.
- Right: the timeline and its playhead are in view (README.md), and each color is shown as a swatch
  (the ticket).
- Seen: the bars, the pins and the playhead are all blank, and only the ✦ and the legend are left. The
  color button is an empty box, and the menu has the names and the tick but no swatches.

### For the owner to decide

I saw each of these, and each may be as you want it.

- Choosing a color that's in use recolors the other message too. Write HI and SAM, and choose gold for
  SAM: HI turns ice blue. This is README.md's open question.
- At 320 by 480 the menu of colors lies over the rings, so a double tap on ice blue or rose chooses it
  and also draws a dot in the message. On lilac, the second tap moves the rings to another moment.
- "Erase everything" doesn't ask first, and a reload or a look at a link empties Undo. The messages are
  then gone for good.
- A reload takes away "Not saved or sent" from a reply that's still neither, and hides the reply's own
  card. README.md gives that rule, but a browser may reload a tab by itself.
- A save that can't be read is reported and set aside, and the page has no way to get it back.
- A moment that's typed and not entered is dropped without a word by a press on another of the
  timeline's bars. README.md says that it's taken when the field is left.

### What held

- 24 random visits of 60 steps matched a model that I wrote apart from the project's. They wrote,
  recolored, moved, dragged, erased, undid, redid and reloaded, on own rings and on a link's, and
  compared the cards, hidden cards, paused moment and notice after each step.
- In 126 windows from 320 by 390 to 1920 by 800, the menu fits, the box for typing has 120 pixels, and
  the picture is the size that it was before the ticket. In seven, a dragged pin's number overlapped no
  words.
- In real time, two messages rested in turn on their very moments, and one came back pixel for pixel.
- A link with six messages of 10,000 grains opens in about a second, and recolors in less.
- A tab that was frozen, or brought back by Back, keeps what another tab wrote meanwhile. Holding Undo
  and then Redo through 120 lines of a reply loses none.
- Choosing a color by keyboard, and odd text: curly quotes, accents, hearts, blanks, 28 and 29 letters.

I didn't try another browser, a real phone or a screen reader.
