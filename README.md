# Written in Saturn’s Rings

This is a web page for writing messages that hide in Saturn’s rings. Your ink becomes thousands of
orbiting grains. Inner lanes turn faster than outer ones, so a message winds into threads, and once in
every cycle it gathers again. You can write others at other moments, and the rings play them in turn.

The page is written in Stet, draws on a 2D canvas, and needs no server of its own.

## Try it

Start the page from this folder. You need Stet, and Node 22.15 or later.

    stet run --watch

1. Open http://127.0.0.1:8080. The rings play a greeting.
2. Type `HI` in the box at the bottom right, and press **Write**. The greeting goes, and HI gathers at
   moment 1 of the cycle's 127.
3. Type `SAM`, and press **Write** again. SAM gathers at moment 89, where HI is most scattered.
4. Press **Play**, and watch the two gather in turn.
5. Press **Share**, which copies a link that begins with `http://127.0.0.1:8080/#rings=`.
6. Paste the link into a new tab. Both cards show "?" until their messages have gathered.

You can also draw on the rings, and `?` lists the keys. For a link that other people can open, release
the site and serve it by HTTPS.

    stet prove           # proves the claims
    stet test            # runs the tests, of which the page's need Chromium
    stet test --scripts  # also runs the scripts in test/, which need Python 3.10 or later
    stet release         # writes the site to site/dist

## The rules

A rule that begins with **Proved** holds for every input of the functions behind it. Every other rule
is at most tested. So is the page's use of the proved functions: that a pen, a drag, a button or a
swatch asks for the right change, that the screen shows the answer, and that each change is saved.

### Orbits

- **Proved:** Every lane makes a whole number of turns in a cycle, the one nearest its speed by Kepler's
  law. No outer lane turns faster than an inner one, and lanes that are 8 apart always differ in speed.
- The speeds are as seen from a moon just outside the rings. They round to 108 turns at the inner edge
  and 3 at the outer.
- **Proved:** Each grain returns exactly to where it was written, at its message's moment. It moves at
  its lane's speed at every tick, with no jump as the cycle ends.
- **Proved:** At every other moment, grains that differ in speed have slipped apart by at least a 127th
  of a turn.
- Typed words are scrambled at all 126 other moments.
- A lane moves in one piece, so ink that follows one may keep its shape, and isn't hidden or blurred. A
  circle round the outer rings keeps over 90% of its picture, and a dash there keeps 70%.

### Writing

- Empty rings open with a greeting, which makes way when you write. It can't be moved or recolored.
- **Proved:** The rings hold at most six messages of 1 to 10,000 grains, and no two share a moment or a
  color.
- **Proved:** Lines are accepted just when they're within those limits and some ink lands on the rings.
  Ink that misses counts toward the 10,000. The message keeps its old grains and gains the new ones,
  and refused lines change nothing.
- **Proved:** Writing or erasing leaves the other messages as they were, and in their order of writing.
  A message that's added to keeps its place in that order, and a new one comes last.
- The rings stop under the pen. A line joins the message at the nearest moment, or starts one there, and
  the pen keeps as much of it as fits.
- A line follows every position that the browser reports, in order, until the hand is lifted, however
  slow the device is. It leaves out only those within the nib's width of the last. One that begins off
  the rings starts from its last position before it met them, even if it crossed them in one movement.
- A line that's still being drawn is kept if another tab saves, or if your own rings are reloaded. It's
  dropped if a link is followed or left, or if a link's rings are reloaded.
- Typed words always start a new message. They can have 28 characters: A to Z, digits, a little
  punctuation, and `<3` for a heart.

### Playing, and choosing a moment

- Messages play in the order of their moments, which needn't be the order of writing.
- **Proved:** Playing never skips a message. However slow a frame is, the clock lands exactly on each
  message's moment, rests there, and goes on. It rests nowhere else. When the rings open playing, the
  first message is the next to gather. That the page gives the clock the right moments is only tested.
- The clock slows near a message and hurries between them, or each would be readable for just an
  instant. A lone message takes about 20 seconds to come round.
- The timeline has a bar for each moment, and a taller bar means more scattered dust. A bar goes to its
  moment, and a card or a pin goes to its message. **New message** goes to the suggested moment.
- **Proved:** There's always a free moment to suggest, and the messages are no more scattered at any
  other free one. Scatter is how many of the rings' 960 patches each message touches, added up over the
  messages.
- A large message can therefore outweigh a small one, and the suggestion is occasionally right beside a
  small drawing's own moment.

### The picture

- **Proved:** At its own moment a message is painted whole, with a streak for each grain, however large
  it is and on any screen. Where a streak lands and how bright it is are only tested.
- While a large message is scattered, only some of its grains are painted.
- While a message is gathered, or ink is under the pen, every other is as dim as far-off dust. That
  fades in and out over the moment on each side, with no jump. The figure behind their brightness
  is proved to be 0 while a message is gathered, but the light on the canvas is only tested.
- The globe hides scattered dust, but a message shines through it as it gathers. That's because a phone
  looks from higher up, and can write where a wide screen has the globe in front.
- The dust is painted once a frame at most.
- If the browser restarts its graphics, the whole picture comes back by itself within a
  second, paused or playing. The messages, the moment and Undo stay as they were.

### Arranging

While you're paused on a message, its controls can move it, recolor it or erase it.

- **Proved:** Arranging changes only when messages gather. None is lost or copied, and each keeps its
  color, words, grains and place in the order of writing. A moved message gets the moment that was asked
  for. If another was there, the two trade, and the rest stay where they are.
- **Proved:** **Play as written** deals out the moments in use, the earliest to the message that was
  begun first. It changes nothing if they're in that order already.
- The rings then stop at once at the message that was moved, or at the first after Play as written.
- **Earlier** and **Later** trade a message with its neighbor, and don't wrap.
- The field between them takes a whole number from 1 to 127, on Enter or when it's left, and refuses
  anything else with a reason. Pressing another message's card, New message or Play leaves the field. So
  does a click or a tap on the sky, the globe or the message's own pin, as it's let go.
- A moment that's typed and not entered is dropped by Escape, by a line or a drag wherever it began, and
  by a press on any bar or on another message's pin. It changes nothing about that line, drag or press.
- Dragging a pin moves its message. A pin is held by its head, since the bars under it still choose a
  moment. Where heads overlap, the nearest is taken.
- A press becomes a drag once the pointer has been more than 4 pixels away. The pin's number then shows
  the moment under the pointer, and stops at 1 or 127. The message goes to where the pin is let go,
  however slow the device is.
- A drag is abandoned by Escape, a cancelled touch, leaving the window, following or leaving a link,
  another tab's save, or any other change to the rings, such as Undo.

### Colors

- A new message takes the first of the six colors that's unused. Its swatch opens a menu of them all.
- **Proved:** Choosing a color changes only colors. Every message keeps its words, grains, moment and
  place in the order of writing. The message gets the color that was asked for. If another had it, the
  two trade, and the rest keep their own.
- The color changes at once, and the rings stay paused where they are.
- In the menu each color has its name, the present one is ticked, and one that would be traded says so.
  The menu closes when one is chosen, or when the rings change.

### Undo and Redo

- A line, a drag, any other arranging or a choice of color is one step, or none if nothing changed. A
  line or a drag changes nothing else.
- Undo and Redo of a move or a color follow the message that it was for, and so give no hidden one away.
- Undoing an erasure gives the message back its place in the order of writing.

### Saves and links

- The browser keeps your own rings, and they outlast a crash a few seconds after they're written. A link
  holds its rings itself, and no server stores them.
- **Proved:** The text of a save or a link reads back exactly, grain for grain, with its colors and its
  order of writing, in the same version of the page. Writing and reading it never panics, whatever a
  link holds. A link that's accepted keeps the rings' limits, and lists no moment twice.
- Saves and links list their messages in the order of writing. Rings that play in that order are version
  1, and all others are version 2, which an older page can't read. Links that were sent earlier still
  give the same grains. Saves and links from before the order was kept count as written in their order
  of play.
- A link is refused as damaged if it's cut short, repeats a color or a moment, or has an order that
  doesn't match its version.
- Rings that earlier versions saved are read from their old place until your next change. After a
  rollback, the old page shows those, and not what was written since.
- Saved rings that can't be read are reported, and their text stays in the browser's storage.

### On a link's rings

- A card stays blank until its own message has gathered, and is shown from then on, through any move,
  change of color, Undo or Redo. No card is hidden on your own rings.
- Any change, even a move or a color, is a reply. It's kept in the address, and isn't saved on the device.
- Nothing that's done here changes your own rings, even if you leave in mid-line, in mid-drag, with a
  moment half typed, or with the colors open.
- The page says "Not saved or sent. Share to keep it." just while a link's rings hold a message and
  differ from the link that was last opened or shared in the tab. A reload, Back or Forward counts as
  opening the link in the address. Share counts once the link is copied, or is shown in a dialog because
  the browser wouldn't copy it.
- That notice is announced to screen readers. It doesn't move the picture, and covers no control from 320
  by 256 upward.

### Layout

- From 320 pixels wide upward, all six cards are in view, each with a picture at least 36 pixels wide.
  The box for typing is at least 120 pixels wide.
- At those widths the whole timeline, its playhead and its legend are always in view. The timeline keeps
  its place and width, and each of its moments can be clicked.
- A message's controls fit, and have a place kept for them, so nothing moves when they come or go.
- The menu of colors fits from 320 by 480 upward, and at 844 by 390. It floats over the page, so it moves
  nothing and takes no room from the picture.
- At those sizes a dragged pin's number is clear of other words. The hint is hidden until the drag ends.
  In a low window a link's notice rises out of the way, or if it's wide, "Go to my own" is hidden.

### Access

- The Tab key reaches every control. A keyboard writes by typing, and needn't draw.
- If your device asks for less motion, the page opens paused, and jumps between moments.
- In a high-contrast theme, the page's wordless marks have a contrast of at least 3. The playhead has
  the text's color, and the bars are halfway between that and the background. Each pin has its message's
  color, deepened in a light theme. Each swatch has its own color, and the current card has a dashed
  outline.

## Known limits

- Stet's pages are experimental, and this one has been tried only in Chromium. Touch, slow phones and
  high-contrast themes were emulated, and no screen reader has been tried.
- "How it works" opens scrolled to its end where it doesn't fit.
- At 320 by 480 the toolbar lies over the rings, where a light high-contrast theme makes it hard to see.
  There a double tap on a swatch or on "Go to my own" can also draw a dot.
- At 320 pixels wide, the box for typing has its 120 pixels only at the usual text size.
- "Erase everything" doesn't ask first. Undo goes back 200 steps, and a reload, or following or leaving
  a link, empties it.
- A link with a full stop or a bracket after it is refused.
- The page has no way to get back saved rings that it can't read.
- A window that changes size in mid-line adds a stray stroke.
- Over plain HTTP, other than on localhost, a browser tells a busy page only the hand's latest position,
  so handwriting can lose its shape.
- When the page is more than a whole touch behind the finger, Chromium now and then withholds a few
  moves. A swipe on the dock may then cut the next line short, and stopping that would also stop zooming
  there.

## How it's checked

The proofs assume that two small calculations finish: a lane's exact speed, and the ink in a piece of a
line. They don't say how much ink a line takes, or that lines and words become the right grains, which
are only tested. One rule is checked at each write as the page runs: typed words are under 256 bytes and
no line is empty, since those couldn't be saved. The longest text of each character is tested.

The page tests drive Chromium by mouse, finger and keyboard, and read the canvas. They compare long random
visits with a plain model, and try windows on both sides of each change of layout. After every event
they check that cards are hidden only on a link's rings. An old link with six messages is pinned down to
each grain, and a stand-in plays the clipboard that won't copy.

To measure scrambling, the tests turn the words to the angle where they best match the dust, and see how
much of the two pictures overlaps. Words that had only turned would give 100%. It's at most 10% for some
sample phrases, 15% for each letter and digit, and 35% for the smallest lettering. It's under half for
generated words with a letter in them, and for triangles, squares, stars and circles that are 20 or more
lanes across. A dot or a dash does little more than move. That so little overlap can't be read was
judged by eye.

The scripts in test/ try what a page test can't, and each begins by saying what. They cover lines and
drags by mouse, finger and pen on a slow or stalled page, a killed browser, a slow clipboard, two
high-contrast themes, and lost canvases, which have to have the same pixels back by the next frame.

## The code

The code is in site/src, where a file's tests and styles lie beside it. site/layouts.css names the
layouts, and proofs/found holds hints that `stet prove` keeps for its slower proofs.

| Part | Files |
|-|-|
| The rules | lanes, orbit, ink, rings, scatter, player |
| Typed words, and the saved form | alphabet, lettering, samples, format, packing, reader |
| The picture | camera, saturn, backdrop, dust, noise |
| The state | session (edits), clock, history (Undo), seals (hidden cards), keeping (saves and links), sharing |
| What the visitor is in the middle of | hand, pen, pins, draft (a typed moment), interruptions |
| The views | app, stage, dock, timeline, shelf, arrange, swatches, toolbar, help, complaint |
| What the page tests share | visitor (acting), screen (reading), windows (sizes), and model and steps (long visits) |

To add something that a control can do, give it a case of `Request` in session.stet, which finishes
any line first. A table in interruptions.stet says what ends a line, a drag, a typed moment or the menu.

The page uses Stet's look, icons, dialog, menus, toasts, tooltips, shortcuts and extra/undo. It leaves
three parts that might seem to fit:

- The lists of extra/sortable slide the other rows along, where a pin goes to any of 127 places and
  trades with just one.
- A drag by extra/sortable/dragging depends on how many moves the page hears, since it doesn't report
  every place that the pointer has been.
- The panning and zooming of extra/gestures holds back the start of a drag in case it's a tap, where a
  pen needs every point.
