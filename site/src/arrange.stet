// The controls for the message that the rings are paused on.
import icons { Icon }
import ./clock
import ./session
import ./shelf { describe }

// The outer element is always there, to keep their place, and the focus when they go.
pub view MessageControls() {
  <div class="controls" tabindex="-1">
    if clock.is_playing or session.shows_samples { return }
    message = session.rings.message_at(clock.moment) else return
    <button
      class="erase"
      aria-label="Erase {describe(message)}"
      data-tip="Erase this message"
      on.click={session.erase(message.moment)}
    >
      <Icon name={icons.eraser}/>
    </button>
  </div>
}
