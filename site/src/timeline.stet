// The whole cycle from left to right, with a bar for each moment. People count moments from 1.
import ./clock
import ./interruptions { interrupt }
import ./orbit { Moment, moment_count, ticks_per_moment }
import ./pins { Pins }
import ./session

const shortest_bar = 14.0

// Each bar's height as a percentage, from the least scattered moment to the most.
fn bar_heights(scatter: [Int]) -> List<F64> {
  least = scatter.min() else return []
  range = max((scatter.max() else least) - least, 1)
  scatter.map(it => shortest_bar + (100.0 - shortest_bar) * F64(it - least) / F64(range))
}

// How far along the middle of a moment's bar is, as a percentage.
pub fn along(moment: F64) -> F64 {
  100.0 * (moment + 0.5).floor_mod(F64(moment_count)) / F64(moment_count)
}

// A press on the bar that the slider is already at sends no input, but counts like any other.
fn press_bar(event: PointerEvent) {
  if event.button != 0 { return }
  interrupt(:hand_takes_over)
  session.perform(:go_to(clock.moment))
}

pub view Timeline() {
  live heights = bar_heights(session.survey.scatter)

  <div class="timeline">
    <div class="bars" aria-hidden="true">
      for moment, height in @heights key moment {
        <span style.height="{height.round_to(1)}%"></span>
      }
    </div>
    <Pins/>
    if session.has_suggestion {
      <span
        class="suggestion"
        aria-hidden="true"
        style.left="{along(F64(session.survey.suggested))}%"
      >
        "✦"
      </span>
    }
    <Playhead/>
    <input
      type="range"
      aria-label="Moment in the cycle"
      min="1"
      max={moment_count}
      value={clock.moment + 1}
      on.pointerdown={press_bar(event)}
      on.input={if Moment.of(value - 1) is some(moment) { session.perform(:go_to(moment)) }}
    />
  </div>
}

view Playhead() {
  <span
    class="playhead"
    style.left="{along(F64(clock.player.tick) / F64(ticks_per_moment))}%"
  ></span>
}

pub view Legend() {
  <p class="legend">
    <span class="now">"Moment {clock.moment + 1} of {moment_count}"</span>
    if not session.rings.messages.is_empty() {
      <span class="wide-only">"Taller bars are more scattered"</span>
    }
    if session.has_suggestion {
      <span class="best">"✦ Most scattered at {session.survey.suggested + 1}"</span>
    }
  </p>
}
