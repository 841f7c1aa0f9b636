// What ends something that the visitor is in the middle of: a line, a pin's drag, a moment that's
// typed and not entered, or the menu of colors. Each one's own file has only the endings that are
// aimed at it, such as lifting its pointer, Enter or Escape.
import widgets/menus
import ./clock
import ./draft
import ./keeping
import ./pen
import ./pins
import ./session

// A line that's finished joins the rings. Whatever is abandoned changes nothing.
pub type Fate = goes_on | finished | abandoned

// The columns differ because each thing depends on something else.
// - A line is handwriting, so it's kept, unless it would land on somebody else's rings. It stops
//   the clock and clears the greeting away itself, so it has to outlast those changes.
// - A drag holds a message, wherever the clock is. It's easy to do again, so any doubt ends it.
// - A typed moment and the menu are for the message that the rings are paused on, and are never
//   given to another, even its twin on other rings. No button is held for them, so they can wait
//   while the visitor is in another window.
pub table Interruption | line: Fate | drag: Fate | typed_moment: Fate | menu: Fate {
  request              | :finished  | :goes_on   | :goes_on           | :goes_on
  hand_takes_over      | :goes_on   | :goes_on   | :abandoned         | :goes_on
  clock_changed        | :goes_on   | :goes_on   | :abandoned         | :abandoned
  rings_changed        | :goes_on   | :abandoned | :abandoned         | :abandoned
  save_opened          | :finished  | :abandoned | :abandoned         | :abandoned
  link_opened_or_left  | :abandoned | :abandoned | :abandoned         | :abandoned
  own_save_changed     | :goes_on   | :abandoned | :goes_on           | :goes_on
  address_followed     | :goes_on   | :abandoned | :goes_on           | :goes_on
  focus_lost           | :finished  | :abandoned | :goes_on           | :goes_on
  page_left            | :finished  | :goes_on   | :goes_on           | :goes_on
}

// Only a line can be finished for the visitor.
claim every cause: Interruption {
  not [cause.drag, cause.typed_moment, cause.menu].has(:finished)
}

// The tasks below report most causes. `session.perform` reports each request, and `session.open` a
// save or a link. A line, a drag or a press on a bar reports that the hand has taken over, and so
// didn't come just to leave the field.
pub fn interrupt(cause: Interruption) {
  match cause.line {
    :goes_on => {}
    :finished => pen.finish()
    :abandoned => pen.abandon()
  }

  if cause.drag == :abandoned { pins.abandon() }
  if cause.typed_moment == :abandoned { draft.abandon() }
  if cause.menu == :abandoned { menus.close_menu() }
}

task watch_clock {
  restart on clock.moment, clock.is_playing

  interrupt(:clock_changed)
}

task watch_rings {
  restart on session.rings

  interrupt(:rings_changed)
}

// Another tab may save while a link is on show here, which changes nothing in view.
task watch_own_save {
  restart on keeping.own_save

  interrupt(:own_save_changed)
}

// Nor does following a link that's damaged, or already in the address. And a button that's let go
// in another window, or after the page has gone, may never be reported.
task watch_window {
  await all(
    () => interrupt_on("popstate", :address_followed),
    () => interrupt_on("blur", :focus_lost),
    () => interrupt_on("pagehide", :page_left),
  )
}

fn interrupt_on(event: Text, cause: Interruption) {
  loop {
    await Window.wait_for([event])
    interrupt(cause)
  }
}
