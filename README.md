# Written in Saturn’s Rings

Write across Saturn’s rings, and your ink becomes thousands of orbiting grains. Inner lanes turn
faster than outer ones, so the message winds into threads, and once in every cycle it gathers again.
Write others at other moments, and the rings play them in turn, each hidden in the dust of the rest.

It's a web page in Stet, drawn on a 2D canvas. Stet's pages are experimental, and this one has been
tried only in Chromium.

    stet run --watch    # serves it at http://127.0.0.1:8080, with Node 22.15 or later
    stet test           # runs the tests, of which the page's need Chromium
    stet prove          # proves the claims
    stet release        # writes the site to site/dist

## Using it

- **Draw** on the rings, which stop under the pen, or **type** a message. Then press **Play**.
- **New message** stops where the others are most scattered. Or choose any of the cycle's 127 moments
  on the timeline, where a taller bar means more scattered dust.
- The cards under the timeline go to a message or erase it. There's Undo, and `?` lists the keys.
- The browser keeps your rings. **Share** copies a link that holds them, and no server stores them.

## The rules that it keeps

These are proved:

- **Every lane makes a whole number of turns in a cycle,** the one nearest its true speed, and
  **no outer lane turns faster than an inner one.** Lanes that are 8 apart always differ in speed.
- **Each grain returns exactly** to where it was written, at its message's moment. It gets there by
  moving at its lane's speed at every tick, with no jump as the cycle ends.
- **A message is sheared at every moment but its own.** Any two of its grains whose lanes differ in
  speed have slipped against each other by at least a 127th of a turn. That's why the number of
  moments is a prime. No two messages share a moment.
- **The suggested moment is free, and the messages are no more scattered at any other free one.**
  Scatter is how many of the rings' 960 patches each message touches, added up over the messages.
- **Playing never skips a message.** However slow a frame is, the clock lands on the very tick of
  each moment that it's given, rests there, and then goes on.
- Writing or erasing a message leaves the others as they were, and a refused line changes nothing.

These are only tested:

- That the true speeds are Kepler's, that lines and typed words become the right grains, and that a
  grain is put in the right patch.
- That saved rings and links give back the same grains, and that a link which is cut short or is over
  the limits is refused.
- All that the page shows and does, including giving the clock the messages' moments. The tests read
  the canvas, and see a drawing scatter and come back with the same pixels. That a sheared message is
  too scrambled to read was judged by eye, and a dot, or a stroke along one lane, can only move.

## What was decided

- The lanes' true speeds are Kepler's, as seen from a moon just outside the rings. They round to 108
  turns at the inner edge and 3 at the outer.
- The clock slows near a message and hurries between them, or each would be readable for an instant.
  A lone message takes about 20 seconds to come round.
- Messages play in the order of their moments, which needn't be the order they were written in.
- A line joins the message at the nearest moment, or starts one there. Typed words always start one.
- The rings hold six messages of up to 10,000 grains. While a large message is scattered, only some of
  its grains are painted.
- Typing takes 28 characters: A to Z, digits, a little punctuation, and `<3` for a heart.
- Empty rings open with a greeting, which makes way when you write.
- A reply to a link is kept in the address, so it never overwrites your own rings. A link's cards
  stay blank until their messages have gathered.
- If your device asks for less motion, the page opens paused, and jumps between moments.

## The code

It's all in site/src.

| Part | Files |
|-|-|
| The rules | lanes, orbit, ink, rings, scatter, player |
| Typed words, and the saved form | alphabet, lettering, samples, packing |
| The picture | camera, saturn, backdrop, dust, noise |
| The state | session, clock, pen, keeping |
| The views | app, stage, dock, timeline, shelf, toolbar, help |

It uses Stet's look, icons, dialog, toasts, tooltips, shortcuts and extra/undo. It leaves
extra/gestures, which is for panning and zooming, and holds back the start of a drag in case it's a
tap, where a pen needs every point.
