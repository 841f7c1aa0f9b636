// The controls under the picture.
import icons { Icon }
import ./lettering { Unwritable, most_letters }
import ./session

pub view Dock() {
  <footer class="dock">
    <div class="transport">
      <PlayButton/>
    </div>
    <div class="desk">
      <button on.click={session.start_message()}><Icon name={icons.pen_line}/>"New message"</button>
      <WordsForm/>
    </div>
  </footer>
}

view PlayButton() {
  <button class="primary play" on.click={session.play_or_pause()}>
    if session.is_playing {
      <Icon name={icons.pause}/>"Pause"
    } else {
      <Icon name={icons.play}/>"Play"
    }
  </button>
}

fn explain(problem: Unwritable) -> Text {
  match problem {
    :blank => "Type a word or two first."
    :too_long => "The rings have room for {most_letters} letters."
    :no_glyph(letter) => "The rings can’t type “{letter}”, but you can draw it."
  }
}

view WordsForm() {
  var typed = ""
  var problem: Unwritable? = none

  fn submit() {
    was_written = session.write_words(@typed) catch refusal {
      @problem = refusal
      return
    }

    if was_written { @typed = "" }
  }

  <form class="words" on.submit={submit()} on.input={@problem = none}>
    <input
      aria-label="Words to write"
      aria-invalid={@problem is not none}
      placeholder="Or type a few words"
      autocomplete="off"
      value={edit @typed}
    />
    <button>"Write"</button>
    if @problem is some(problem) { <p role="alert">{explain(problem)}</p> }
  </form>
}
