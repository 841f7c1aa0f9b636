import browser
import widgets/toasts
import widgets/tooltips
import ./clock
import ./dock { Dock }
import ./draft
import ./hand { keep_touches }
import ./help { Help, press_key }
import ./history
import ./pins
import ./session
import ./sharing { BrowserCopier, Copier }
import ./stage { Stage }
import ./toolbar { Toolbar }

// No control can steer the clock, or undo, while a line is still being drawn.
claim never uses clock.go_to except [session.perform]
claim never uses clock.jump_to except [session.perform]
claim never uses clock.play_or_pause except [session.perform]
claim never uses history.undo except [session.perform]
claim never uses history.redo except [session.perform]

with Copier = BrowserCopier {}

view Page() {
  <main
    class="dark"
    class.aiming={pins.is_dragged}
    on.mount={keep_touches(element, ".stage, .pin")}
    on.keydown={press_key(event)}
    on.pointerup={draft.enter_if_left()}
    on.pointercancel={draft.enter_if_left()}
  >
    <header>
      <h1>"Written in " <em>"Saturn’s Rings"</em></h1>
      <Toolbar/>
    </header>
    <Stage/>
    <Dock/>
    <Help/>
    <toasts.ToastList/>
    <tooltips.Tooltips/>
  </main>
}
