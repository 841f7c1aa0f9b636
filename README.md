# Written in Saturn’s Rings

Write across Saturn’s rings, and your ink becomes thousands of orbiting grains. Inner lanes turn
faster than outer ones, so the message winds into threads, and once in every cycle it gathers again.
Write others at other moments, and the rings play them in turn, each hidden in the dust of the rest.

It's a web page in Stet, drawn on a 2D canvas. Stet's pages are experimental, and this one has been
tried only in Chromium.

    stet run --watch     # serves it at http://127.0.0.1:8080, with Node 22.15 or later
    stet test            # runs the tests, of which the page's need Chromium
    stet test --scripts  # also runs the scripts in test/, which need Python 3.10 or later
    stet prove           # proves the claims
    stet release         # writes the site to site/dist

## Using it

- **Draw** on the rings, which stop under the pen, or **type** a message. Then press **Play**.
- **New message** stops where the others are most scattered. Or choose any of the cycle's 127 moments
  on the timeline, where a taller bar means more scattered dust.
- The cards under the timeline go to a message. While you're paused on one, **Earlier** and **Later**
  trade it with its neighbor, the field between them takes a moment for it, and you can erase it.
- The **swatch** beside them opens the six colors, to choose one for that message.
- **Drag a pin** along the timeline to move its message, or onto another's moment to trade the two.
- **Play as written** deals out the moments in use, the earliest to the message that was begun first.
- There's Undo, and `?` lists the keys.
- The browser keeps your rings. **Share** copies a link that holds them, and no server stores them.

## The rules that it keeps

The rules below are proved of the functions that hold them. **The page's use of those functions is only
tested:** that a pen, a drag, a button or a swatch asks for the right change, that the screen shows the
answer, that each change is saved, and all of Undo and Redo.

- **Every lane makes a whole number of turns in a cycle,** the one nearest its speed by Kepler's law,
  and **no outer lane turns faster than an inner one.** Lanes that are 8 apart always differ in speed.
- **Each grain returns exactly** to where it was written, at its message's moment. It gets there by
  moving at its lane's speed at every tick, with no jump as the cycle ends.
- **At its own moment a message is painted whole,** with a streak for each grain, however large it is
  and on any screen. Where a streak lands and how bright it is are only tested.
- **At every other moment, grains that differ in speed have slipped apart,** by at least a 127th of a
  turn. Ink that follows a lane may all have one speed, and then keeps its shape. That words are
  scrambled is only tested.
- **There's always a free moment to suggest, and the messages are no more scattered at any other free
  one.** Scatter is how many of the rings' 960 patches each message touches, added up over the messages.
- **Playing never skips a message.** However slow a frame is, the clock lands exactly on each message's
  moment, rests there, and then goes on. It rests nowhere else. When the rings open playing, the first
  message is the next to gather. That the page gives the clock the right moments is only tested.
- **The rings hold at most six messages of 1 to 10,000 grains,** and no two share a moment or a color.
- **Lines are accepted just when they're within those limits and some ink lands on the rings.** The
  message keeps its old grains and gains the new ones, and refused lines change nothing. Ink that misses
  the rings counts toward the 10,000. How much ink a line takes is only tested, and so is the pen's
  keeping the part of a line that fits.
- **Writing or erasing leaves the other messages as they were,** and in their order of writing. A new
  message comes last in that order.
- **Arranging changes only when messages gather.** None is lost or copied, and each keeps its color,
  words, grains and place in the order of writing. A moved message gets the moment that was asked for.
  If another was there, the two trade, and the rest stay where they are. Play as written deals out the
  same moments in the order of writing, and changes nothing if they're in that order already.
- **Choosing a color changes only colors.** Every message keeps its words, grains, moment and place in
  the order of writing. The message gets the color that was asked for. If another had it, the two
  trade, and the rest keep their own.
- **The text of a save or a link reads back exactly,** grain for grain, with its colors and its order of
  writing, in the same version of the page. Writing and reading it never panics, whatever a link holds.
  A link that's accepted keeps the limits above, and lists no moment twice. That the browser keeps the
  text is only tested.

The proofs assume that two small calculations finish: a lane's exact speed, and the ink in a piece of a
line.

One rule is checked as the page runs, at each write: that a message's typed words are under 256 bytes
and no line is empty, since those couldn't be saved. The longest text of each character is tested.

These are only tested too:

- That lines and typed words become the right grains.
- That links which were sent earlier still give the same grains. One link with six messages is pinned,
  down to each grain, and is opened from the address and from the browser's storage. Another shows
  that such a link counts as written in its order of play.
- That a card is hidden only on rings that came by link. Each page test checks that after every event.
  That it stays hidden through moves, colors, Undo and Redo has tests of its own.
- That the other messages are dim while one is gathered, and that their light never jumps. The figure
  that it follows is proved to be 0 then, and the tests read the canvas.
- Dragging by mouse and by finger, and each way of abandoning a drag. No real phone has been tried.
- That a line is just where the hand went, and a pin lands where it was let go, by mouse, finger and
  pen, whether the page keeps up or not (test/any_line.py and any_drag.py). A slow phone is emulated
  (test/quick_circles.py and quick_drags.py). A line or a drag outlasts a stall that began a touch
  earlier (test/stalled_page.py), and the dust is painted once a frame at most (test/one_paint.py).
- That a moment which was typed and not entered changes nothing about a line, a drag or a press on a bar.
- That the timeline, the swatches and the page's other wordless marks have a contrast of at least 3 in
  Chromium's two emulated high-contrast themes (test/high_contrast.py).
- That the picture comes back when Chromium's graphics process is crashed (test/graphics_restart.py),
  and with the same pixels by the next frame, whichever canvases are wiped (test/any_restore.py).
- That the cards and a message's controls fit on both sides of each change of layout, and move nothing.
- Choosing a color by mouse, finger and keyboard, that the swatches fit, and the typing box's width.
- That a dragged pin's number is clear of other words, from 320 by 480 upward and at 844 by 390.
- That messages outlast a browser that's killed a few seconds after they're written (test/crash.py).
- That nothing done on a link's rings changes your own, even if the link is left in mid-line, in
  mid-drag, with a moment half typed, or with the colors open.
- That the notice about an unsent reply shows just when it should, even while the clipboard is slow
  (test/slow_copy.py), and that it covers no control in windows from 320 by 256 upward. It's in a
  status region, but no screen reader has been tried.
- That the timeline is in view and keeps its place on both sides of each change of layout, and that
  each of its 127 moments can be clicked at 320 pixels wide.
- That the Tab key reaches every control.
- That a link which is cut short, or whose order doesn't match its version, is refused.
- **That typed words are scrambled at all 126 other moments.** The tests turn the words to the angle
  where they best match the dust, and measure how much of the two pictures overlaps. That's 100% for
  words that have only turned. It's at most 10% for some sample phrases, 15% for each letter and digit,
  35% for the smallest lettering, and under half for generated words with a letter in them. It's
  under half for triangles, squares, stars and circles that are 20 or more lanes across, too. That so
  little overlap can't be read was judged by eye. A dot, a dash or a stroke along one lane does little
  more than move.
- All that the page shows and does. The tests read the canvas, and see a drawing scatter and come back
  with the same pixels, and each of six messages rest in turn. Long visits of writing, arranging,
  recoloring, erasing, undoing and reloading, on your own rings and on a link's, are compared with a
  plain model. The dialog for a link that won't copy is tested with a stand-in for the clipboard.

## What was decided

- The lanes' true speeds are Kepler's, as seen from a moon just outside the rings. They round to 108
  turns at the inner edge and 3 at the outer.
- The clock slows near a message and hurries between them, or each would be readable for an instant.
  A lone message takes about 20 seconds to come round.
- Messages play in the order of their moments, which needn't be the order they were written in.
- A message keeps its place in the order of writing when it's moved or added to, and gets it back when
  its erasure is undone. That order is saved and shared. Saves and links from before it was kept count
  as written in their order of play.
- Arranging changes only when messages gather. The rings then stop at once at the message that was
  moved, or at the first after Play as written. It's one step for Undo, or none if nothing changed, and
  on a link's rings it's a reply. The greeting can't be moved.
- Choosing a color changes only colors, at once, and the rings stay paused where they are. It's one step
  for Undo, or none if the message has that color, and on a link's rings it's a reply. The greeting
  can't be recolored. A new message still takes the first color that's unused.
- Choosing a color that another message has trades the two, and the swatch says so beforehand.
- Each swatch has its name, and the present one is ticked. They fit from 320 by 480 upward and at 844
  by 390, and float over the page, so they move nothing and take no room from the picture. They close
  when one is chosen, or the rings change.
- Undo and Redo of a move or a color follow the message that it was for, and so give no hidden one away.
- A pin is held by its head, since the bars under it still choose a moment. Where heads overlap, the
  nearest is taken. Pressing one goes to its message, and a drag past either end stops at 1 or 127.
- A press on a pin is a drag once the pointer has been more than 4 pixels from where it was pressed. The
  pin's number then shows the moment under the pointer, and the message goes to where it's let go.
- A drag is abandoned by Escape, a cancelled touch, leaving the window, following or leaving a link,
  another tab's save, or any other change to the rings, such as Undo.
- The hint is hidden while a pin is dragged, since the pin's number takes its place. In a low window,
  a link's notice rises out of its way, and if it's wide, "Go to my own" is hidden till the drag ends.
- Earlier and Later don't wrap. The field takes a whole number from 1 to 127, on Enter or when it's
  left, and refuses anything else with a reason.
- A moment that was typed and not entered is dropped by Escape, by a line or a drag wherever it began,
  and by a press on any of the timeline's bars or on another message's pin. Pressing another message's
  card, New message or Play leaves the field, and so takes the moment. So does a click or a tap on the
  sky, the globe or the message's own pin, as it's let go.
- From 320 pixels wide upward, all six cards are in view, and each picture is at least 36 pixels wide.
  A message's controls have a place kept for them, so nothing moves when they come or go. The box for
  typing is at least 120 pixels wide.
- While a message is gathered, every other is as dim as far-off dust. That fades in and out over the
  moment on each side of it. Ink under the pen counts as gathered.
- Ink that follows a lane needn't be scrambled, and isn't hidden or blurred. A lane moves in one piece,
  so a circle round the outer rings keeps over 90% of its picture, and a dash there 70%.
- "Most scattered" is the total over the messages. So a large message can outweigh a small one, and
  the suggestion is occasionally right beside a small drawing's own moment.
- Empty rings open with a greeting, which makes way when you write.
- What's drawn, and where a pin is dropped, depend on where the hand went and not on the device's speed.
  A line or a drag is one step for Undo, and changes nothing else.
- A line follows every position that the browser reports, in order, up to where the hand is lifted. It
  leaves out only those within the nib's width of the last. One that begins off the rings starts from
  its last position before it met them, even if it crossed them in one movement. Over plain HTTP, other
  than on localhost, a browser tells a busy page only the latest position, so serve the site by HTTPS.
- A line joins the message at the nearest moment, or starts one there. Typed words always start one.
- The rings hold six messages of up to 10,000 grains. While a large message is scattered, only some of
  its grains are painted.
- A phone looks from higher up than a wide screen, and can write where that has the globe in front.
  So the globe hides scattered dust, but a message shines through it as it gathers.
- Typing takes 28 characters: A to Z, digits, a little punctuation, and `<3` for a heart.
- A keyboard needn't draw. Typing is its way to write, and it must reach every control.
- From 320 pixels wide upward, the whole timeline, its playhead and its legend are in view at every
  moment, and the timeline keeps its place and width.
- A reply to a link is kept in the address, and isn't saved on the device. Nothing that's done on a
  link's rings changes your own.
- A link's rings say "Not saved or sent. Share to keep it." just while they hold a message and differ
  from the link that was last opened or shared in the tab. A reload counts as opening the link in the
  address, and so does coming to it by Back or Forward. Share counts once the link is copied or shown
  in the dialog. Your own rings never say it. The notice covers no control, doesn't move the picture,
  and is announced by screen readers.
- A link's card stays blank until its own message has gathered, and is shown from then on, through any
  move, change of color, Undo or Redo.
- A line is kept if another tab saves while it's being drawn, or if your own rings are reloaded. It's
  dropped if a link is followed or left, or if a link's rings are reloaded.
- Rings that earlier versions saved are read from their old place until the visitor's next change.
  After a rollback, the old page shows those, and not what was written since.
- Saved rings that can't be read are reported, and their text stays in the browser's storage. The
  page has no way to get them back.
- Saves and links list their messages in the order of writing. Rings that play in that order are
  version 1, as they always were, and all others are version 2, which an older page can't read.
- A link that repeats a tint or a moment, or whose order doesn't match its version, is refused as
  damaged.
- If your device asks for less motion, the page opens paused, and jumps between moments.
- In a high-contrast theme, the playhead has the text's color, and the bars are halfway between that and
  the background. Each pin has its message's color, deepened in a light theme, each swatch has its own
  color, and the current card has a dashed outline.
- If the browser restarts its graphics, the whole picture comes back by itself within a second, paused
  or playing, and the messages, the moment and Undo stay as they were.

## Known limits

- "How it works" opens scrolled to its end where it doesn't fit.
- At 320 by 480 the toolbar lies over the rings, where a light high-contrast theme makes it hard to see.
  There a double tap on a swatch or on "Go to my own" can also draw a dot.
- "Erase everything" doesn't ask first. Undo goes back 200 steps, and a reload, or following or leaving
  a link, empties it.
- A link with a full stop or a bracket after it is refused.
- A window that changes size in mid-line adds a stray stroke.
- At 320 pixels wide, the box for typing has its 120 pixels only at the usual text size.
- Two losses are left to Chromium, when the page is more than a whole touch behind the finger. It now and
  then withholds a few moves. And a swipe on the dock may cut the next line short, since stopping that
  would also stop zooming there.

## The code

It's all in site/src. proofs/found holds hints that `stet prove` keeps for its slower proofs.

| Part | Files |
|-|-|
| The rules | lanes, orbit, ink, rings, scatter, player |
| Typed words, and the saved form | alphabet, lettering, samples, format, packing, reader |
| The picture | camera, saturn, backdrop, dust, noise |
| The state | session, clock, hand, pen, draft, keeping |
| The views | app, stage, dock, timeline, pins, shelf, arrange, swatches, toolbar, help |

It uses Stet's look, icons, dialog, menus, toasts, tooltips, shortcuts and extra/undo. It leaves
extra/sortable's lists, which slide the other rows along, where a pin goes to any of 127 places and
trades with just one. It leaves extra/sortable/dragging, which doesn't report every place that the
pointer has been, so a drag by it depends on how many moves the page hears. It also leaves
extra/gestures, which is for panning and zooming, and holds back the start of a drag in case it's a
tap, where a pen needs every point.
