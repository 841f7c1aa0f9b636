// The messages in the order that they play, each with a small picture of itself.
import ./clock
import ./ink { Line }
import ./rings { Message }
import ./seals
import ./session

// The pictures are flattened about as much as the rings are on a wide screen.
const squash = 0.55
const margin = 8

pub view Shelf() {
  <ul class="shelf" aria-label="Messages" tabindex="-1">
    for message in session.playlist { <Card message={message}/> }
  </ul>
}

// What to call a message, without giving away one that's hidden.
pub fn describe(message: Message) -> Text {
  if seals.is_sealed(message.moment) { return "the hidden {message.tint.label} message" }
  if message.caption.is_empty() {
    "the {message.tint.label} drawing"
  } else {
    "“{message.caption}”"
  }
}

view Card(message: Message) {
  <li style.color={message.tint.color} class.current={clock.moment == message.moment}>
    <button
      class="plain show"
      aria-label="Show {describe(message)}"
      data-tip="Gathers at moment {message.moment + 1}"
      on.click={session.perform(:go_to(message.moment))}
    >
      if seals.is_sealed(message.moment) { "?" } else { <Sketch lines={message.lines}/> }
    </button>
  </li>
}

view Sketch(lines: [Line]) {
  <svg viewBox={bounds(lines)} aria-hidden="true">
    <path d={outline(lines)} transform="scale(1 {squash})"/>
  </svg>
}

// Each line begins with a step of no length, so that a line of one point shows as a dot.
fn outline(lines: [Line]) -> Text {
  var path = ""
  for line in lines {
    for index, point in line.points {
      path.add(if index == 0 { "M{point.x} {point.y}h0" } else { "L{point.x} {point.y}" })
    }
  }

  path
}

fn bounds(lines: [Line]) -> Text {
  points = lines.flat_map(line => line.points)
  (left, width) = span(points.map(point => point.x))
  (top, height) = span(points.map(point => (F64(point.y) * squash).round().to_int_clamped()))
  "{left} {top} {width} {height}"
}

fn span(values: [Int]) -> (Int, Int) {
  (least, most) = (values.min() else 0, values.max() else 0)
  (least - margin, most - least + 2 * margin)
}
