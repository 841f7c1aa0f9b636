// The controls under the picture.
import icons { Icon }
import ./arrange { MessageControls, PlayAsWritten }
import ./clock
import ./complaint { Complaint, fading_complaint }
import ./lettering { Unwritable, lines_for, most_letters, tidy }
import ./seals
import ./session
import ./sharing
import ./shelf { Shelf }
import ./timeline { Legend, Timeline }

pub view Dock() {
  <footer class="dock">
    <UnsentNotice/>
    <p class="hint" role="status">{hint()}</p>
    <div class="transport">
      <PlayButton/>
      <Timeline/>
      <Legend/>
    </div>
    <div class="desk">
      <Shelf/>
      <MessageControls/>
      <PlayAsWritten/>
      <button class="new" on.click={session.perform(:start_message)}>
        <Icon name={icons.pen_line}/>"New message"
      </button>
      <WordsForm/>
    </div>
  </footer>
}

// The outer element is always there, since a screen reader only announces changes inside one.
view UnsentNotice() {
  <div class="unsent" role="status">
    if sharing.has_unsent_reply { <p>"Not saved or sent. Share to keep it."</p> }
  </div>
}

// What to do next.
fn hint() -> Str {
  if session.shows_samples {
    return "Draw on the rings, or type a few words. They’ll scatter, and then return."
  }

  if session.stops.is_empty() {
    return "The rings are yours. Draw across them, or type a few words."
  }

  if clock.is_playing and seals.has_any {
    return "Somebody has written to you in the rings. Watch the dust gather."
  }

  if clock.is_playing {
    return "Inner lanes outrun outer ones, and all of them realign once in a cycle."
  }

  if session.rings.is_taken(clock.moment) {
    return "This message gathers here. Add to it, or press Play to let it go."
  }

  if session.rings.is_full() {
    return "The rings are full. Erase a message to write another."
  }

  if clock.moment == session.survey.suggested {
    return "Your dust is at its most scattered. Write the next message here."
  }

  "This moment is free. What you write now will gather here in every cycle."
}

view PlayButton() {
  <button class="primary play" on.click={session.perform(:play_or_pause)}>
    if clock.is_playing {
      <Icon name={icons.pause}/><span>"Pause"</span>
    } else {
      <Icon name={icons.play}/><span>"Play"</span>
    }
  </button>
}

fn explain(problem: Unwritable) -> Text {
  match problem {
    :blank => "Type a word or two first."
    :too_long => "The rings have room for {most_letters} letters."
    :no_glyph(letter) => "The rings can’t type “{letter}”, but you can draw it."
  }
}

view WordsForm() {
  var typed = ""
  live complaint = fading_complaint()

  fn submit() {
    lines = lines_for(@typed) catch problem { return @complaint.make(explain(problem)) }
    if session.perform(:write_words(lines, tidy(@typed))) { @typed = "" }
  }

  <form class="words" on.submit={submit()} on.input={@complaint.withdraw()}>
    <input
      aria-label="Words to write"
      aria-invalid={@complaint.reason is not none}
      placeholder="Type a message"
      autocomplete="off"
      value={edit @typed}
    />
    <button>"Write"</button>
    <Complaint reason={@complaint.reason}/>
  </form>
}
