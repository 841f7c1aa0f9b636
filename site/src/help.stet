// The keyboard's shortcuts, and the dialog that explains the page.
import widgets/dialog
import widgets/shortcuts { Command }
import ./lanes { lane_count, turns }
import ./orbit { moment_count }
import ./session

type Shortcut = play | new_message | undo | redo | help

const commands: List<Command<Shortcut>> = [
  Command { id: :play, label: "Play or pause", keys: "p" },
  Command { id: :new_message, label: "Start a new message", keys: "n" },
  Command { id: :undo, label: "Undo", keys: "mod+z" },
  Command { id: :redo, label: "Redo", keys: "mod+shift+z" },
  Command { id: :help, label: "Show this help", keys: "?" },
]

var listener = shortcuts.Listener()
var is_open = false

pub fn show_help() { @is_open = true }

pub fn press_key(event: KeyEvent) {
  // Space plays too, but only if no control has the focus, since a button needs it for itself.
  if event.key == " " and event.target_is_self and not event.repeat {
    return session.perform(:play_or_pause)
  }

  shortcut = @listener.press(event, commands) else return
  match shortcut {
    :play => session.perform(:play_or_pause)
    :new_message => session.perform(:start_message)
    :undo => session.perform(:undo)
    :redo => session.perform(:redo)
    :help => show_help()
  }
}

pub view Help() {
  if @is_open {
    <dialog.Dialog class="help stack" aria-label="How it works" on.close={@is_open = false}>
      <h2>"How it works"</h2>
      <p>
        <strong>"Your ink goes into orbit. "</strong>
        "It lands as grains in {lane_count} lanes. Inner lanes turn faster than outer ones, so a drawing winds into threads."
      </p>
      <p>
        <strong>"It always comes back. "</strong>
        "Each lane’s speed is rounded to a whole number of turns in a cycle, from {turns(0)} at the inner edge to {turns(lane_count - 1)} at the outer. "
        "So once in every cycle, each grain is just where you put it."
      </p>
      <p>
        <strong>"Messages hide in each other’s dust. "</strong>
        "Pause at any of the cycle’s {moment_count} moments and write another, or let New message find the one where the rest are most scattered. "
        "The rings play them in turn, and slow down as each one gathers."
      </p>
      <p>
        <strong>"You choose the order and the colors. "</strong>
        "Drag a message’s pin along the timeline, or pause on it and press Earlier or Later. "
        "Play as written puts them all in the order that you began them. "
        "The swatch beside Later changes a message’s color."
      </p>
      <div class="wide-only"><shortcuts.Sheet commands={commands}/></div>
      <button class="primary" on.click={@is_open = false}>"Back to the rings"</button>
    </dialog.Dialog>
  }
}
