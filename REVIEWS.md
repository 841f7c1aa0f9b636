# Reviews

## 2027-01-09, at 55f4fdc

I drove the built page in Chromium, by mouse, keyboard and simulated touch. I found three bugs. None
loses a saved message or breaks a proved rule.

### Bugs, worst first

**1. With a moment typed and not entered, a line that begins off the rings is lost.**

- Input: on a new page at 1280 by 800, write HI, which lies at 1. Type 100 in the field between Earlier
  and Later, without Enter. Press the mouse on the globe or the sky, drag across the rings, and let go.
- Right: the line joins HI, which stays at 1. README.md says that a line that's begun drops what was
  typed, and that a line is dropped only if a link is followed or left. The same stroke is kept if
  nothing was typed, if it begins on the rings, or if a finger draws it.
- Seen: the whole stroke leaves no ink, nothing says why, and HI moves to 100.
- A pin's drag is lost in the same way. Type 100, and drag HI's pin to 60 by mouse: HI ends at 100,
  where a finger puts it at 60.

**2. A quick drag of a pin can move nothing.**

- Input: on a new page at 1280 by 800, write HI. Press its pin, move the mouse to moment 60 in one
  movement, and let go.
- Right: the pin's number reads 60, and HI moves there (README.md's "Drag a pin", and the ticket's case 8).
- Seen: the number reads 1 for as long as the pointer rests at 60, and HI stays at 1 after the drop.
- An ordinary finger meets this on a slow device. At 390 by 800, with the processor slowed six times,
  write WILL, YOU, MARRY and ME?, and drag WILL's pin from 1 to 10 in 0.2 seconds, with a touch event
  every 16 ms. WILL stayed at 1 in all three tries. Slowed four times, it stayed in one try of two.
  Drags of half a second worked, and so did all such drags at full speed.

**3. In a high-contrast theme, the timeline and the swatches can't be seen.**

- Input: turn on forced colors, light or dark, as Windows' contrast themes do. I used Chromium's
  emulation of `forced-colors: active`. Write HI, and open its colors.
- Right: the timeline and its playhead are in view (README.md), and each color is shown as a swatch
  (the ticket).
- Seen: the bars, the pins and the playhead are all blank, and only the ✦ and the legend are left. The
  color button is an empty box, and the menu has the names and the tick but no swatches.

### For the owner to decide

I saw each of these, and each may be as you want it.

- Choosing a color that's in use recolors the other message too. Write HI and SAM, and choose gold for
  SAM: HI turns ice blue. This is README.md's open question.
- At 320 by 480 the menu of colors lies over the rings, so a double tap on ice blue or rose chooses it
  and also draws a dot in the message. On lilac, the second tap moves the rings to another moment.
- "Erase everything" doesn't ask first, and a reload or a look at a link empties Undo. The messages are
  then gone for good.
- A reload takes away "Not saved or sent" from a reply that's still neither, and hides the reply's own
  card. README.md gives that rule, but a browser may reload a tab by itself.
- A save that can't be read is reported and set aside, and the page has no way to get it back.
- A moment that's typed and not entered is dropped without a word by a press on another of the
  timeline's bars. README.md says that it's taken when the field is left.

### What held

- 24 random visits of 60 steps matched a model that I wrote apart from the project's. They wrote,
  recolored, moved, dragged, erased, undid, redid and reloaded, on own rings and on a link's, and
  compared the cards, hidden cards, paused moment and notice after each step.
- In 126 windows from 320 by 390 to 1920 by 800, the menu fits, the box for typing has 120 pixels, and
  the picture is the size that it was before the ticket. In seven, a dragged pin's number overlapped no
  words.
- In real time, two messages rested in turn on their very moments, and one came back pixel for pixel.
- A link with six messages of 10,000 grains opens in about a second, and recolors in less.
- A tab that was frozen, or brought back by Back, keeps what another tab wrote meanwhile. Holding Undo
  and then Redo through 120 lines of a reply loses none.
- Choosing a color by keyboard, and odd text: curly quotes, accents, hearts, blanks, 28 and 29 letters.

I didn't try another browser, a real phone or a screen reader.

## 2027-01-09, second review, at 233eb66

I drove the built page in Chromium, looking where the review above didn't: the pen on a slow device,
the browser's own failures, the help, odd addresses, and the proved rules as the page runs them. I found
four more bugs. None loses a saved message or breaks a proved rule. The code hasn't changed, so the
three above are still open.

### Bugs, worst first

**1. On a slow device, handwriting loses its shape, and is saved that way.**

- Input: at 390 by 750 and three device pixels to one, write HAPPY BIRTHDAY, WILL YOU MARRY ME?,
  I <3 YOU, SEE YOU ON TITAN and LOVE, SAM, and press New message. Slow the processor four times. With
  a finger, draw four circles 44 pixels across, 0.15 seconds apart. Each takes 0.4 seconds, with 24
  touch moves.
- Right: four circles, even if the ink lags. The browser gave the page all 96 positions, and README.md
  says that "a pen needs every point".
- Seen: shapes with a few straight sides, slivers and dots, on the screen and in the save. In four
  tries, no circle kept more than 6 of its 25 points, and two of the 16 became a single dot.
- Circles of a whole second kept 8 to 10 of their 61 points. On empty rings the quick ones kept 9 to
  12 of 25, and at full speed beside the five messages, 12 to 16. This Chromium painted without a
  graphics card, so a real phone's figures will differ.

**2. After the browser restarts its graphics, Saturn and the rings are gone.**

- Input: write HI, and have Chromium lose and restore its canvases, as a graphics driver's reset does.
  I turned on accelerated canvases (`--enable-gpu --use-angle=swiftshader --enable-unsafe-swiftshader
  --ignore-gpu-blocklist --enable-gpu-rasterization`), and sent DevTools' `Browser.crashGpuProcess`.
- Right: the picture comes back, since the browser reports all three canvases restored.
- Seen: the whole picture is blank, HI included, and the hint still says "This message gathers here".
  Play brings back the dust alone. The globe, rings and stars were still missing after another message
  and 15 seconds of play, and came back only when I resized the window.

**3. "How it works" opens at its end, on a phone or in a low window.**

- Input: at 320 by 480, or at 844 by 390, press "How it works".
- Right: it opens at its heading and first paragraph, which say what the page is.
- Seen: it's scrolled to the very bottom, by 477 and 404 pixels, and begins in the middle of a sentence.
  At 844 by 390, all that shows is the last two lines, the list of keys and the button. The heading is
  out of view at 360 by 640, 390 by 664 and 1366 by 650 too. At 390 by 844 and 1280 by 800 it all fits.

**4. On a link's rings, a reload drops the line that's being drawn.**

- Input: open a link, draw across the rings, and reload before letting go, by mouse or finger.
- Right: the line is in the reply. README.md says that "a line is kept if the page is reloaded", and
  is "dropped only if a link is followed or left". On your own rings the same steps keep it.
- Seen: the line is gone from the rings and the address, in all five tries. Finished lines stay.

### For the owner to decide

I saw each of these, and each may be as you want it.

- At 320 by 480 the toolbar lies over the far side of the rings. A tap on the rings there, at 222, 41,
  is "Erase everything". Undo brings it back.
- At that size a double tap on "Go to my own" also draws a dot in your own rings, and saves it.
- A whole link with a full stop, a bracket or a space after it is refused as "cut off". Links also get
  long: the five messages in bug 1 take about 2,700 characters.
- If the window changes size in mid-line, the line gains a stray stroke. At 390 by 750, losing 60 pixels
  of height added one 81 lanes long, though the finger moved 2 pixels.
- Undo goes back 200 steps, which README.md doesn't say.
- With the browser's text size at 20 pixels and a window 320 wide, the box for typing has 98 pixels,
  under the ticket's 120. At 24 it has 38, and the page scrolls sideways.

### What held

- For 80 random links, the suggested moment matched a count that I wrote apart from the project's.
- A line across all the lanes had each of its 383 grains painted within 0.04 pixels of where Kepler's
  rounded speeds put it, at all 127 moments.
- Of 400 links with a byte changed or added, or cut short, the page took just the 156 that my own
  reader did. None panicked or changed the visitor's own rings.
- An erasure, a new color and a line each outlasted a browser killed two seconds later. A line was kept
  when its tab was closed, or when it was let go over a button.
- With storage blocked, the page works and says that it can't save. With the clipboard denied, Share
  shows the link. Plain HTTP, a query before the link, and windows from 1 by 1 to 5120 by 1440 ran
  without an error.
- Odd moments such as 1e1, 0x10 and 30 digits are refused, and the shortcuts do nothing behind the help.

I didn't try another browser, a real phone or a screen reader.
