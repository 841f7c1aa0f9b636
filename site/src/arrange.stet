// The controls that change when messages gather. People count moments from 1.
import icons { Icon }
import ./clock
import ./complaint { Complaint }
import ./draft
import ./orbit { Moment }
import ./rings { Message }
import ./session
import ./shelf { describe }
import ./swatches { ColorMenu }

pub view PlayAsWritten() {
  fn press() {
    session.perform(:play_as_written)
    Window.focus("message-controls")
  }

  <button class="order" disabled={session.rings.plays_as_written()} on.click={press()}>
    "Play as written"
  </button>
}

// These are for the message that the rings are paused on. The outer element is always there, to
// keep their place. It takes the focus from a button that goes or is disabled, since with nothing
// focused, one Space too many would start the rings.
pub view MessageControls() {
  <div id="message-controls" class="controls" tabindex="-1">
    if clock.is_playing or session.shows_samples { return }
    message = session.rings.message_at(clock.moment) else return
    <TradeButton from={message.moment} way={:earlier}/>
    <MomentField message={message}/>
    <TradeButton from={message.moment} way={:later}/>
    <ColorMenu message={message}/>
    <button
      class="erase"
      aria-label="Erase {describe(message)}"
      data-tip="Erase this message"
      on.click={session.perform(:erase(message.moment))}
    >
      <Icon name={icons.eraser}/>
    </button>
  </div>
}

table Way | label: Str {
  earlier | "Earlier"
  later   | "Later"
}

fn neighbor_of(moment: Moment, way: Way) -> Moment? {
  match way {
    :earlier => session.rings.moment_before(moment)
    :later => session.rings.moment_after(moment)
  }
}

view TradeButton(from: Moment, way: Way) {
  fn trade() {
    to = neighbor_of(from, way) else return
    session.perform(:move(from, to))
    if neighbor_of(to, way) is none { Window.focus("message-controls") }
  }

  <button disabled={neighbor_of(from, way) is none} on.click={trade()}>{way.label}</button>
}

view MomentField(message: Message) {
  <form on.submit={draft.submit()}>
    <input
      aria-label="Moment of this message"
      aria-invalid={draft.refusal is not none}
      data-tip="Gathers at this moment"
      inputmode="numeric"
      autocomplete="off"
      style.color={message.tint.color}
      value={draft.typed else "{message.moment + 1}"}
      on.input={draft.set(value)}
      on.change={draft.leave()}
      on.keydown.escape={draft.abandon()}
    />
    <Complaint reason={draft.refusal}/>
  </form>
}
