import browser
import widgets/toasts
import widgets/tooltips
import ./dock { Dock }
import ./draft
import ./hand { keep_touches }
import ./help { Help, press_key }
import ./sharing { BrowserCopier, Copier }
import ./stage { Stage }
import ./toolbar { Toolbar }

with Copier = BrowserCopier {}

view Page() {
  <main
    class="dark"
    on.mount={keep_touches(element, ".stage, .pin")}
    on.keydown={press_key(event)}
    on.pointerup={draft.enter_if_left()}
    on.pointercancel={draft.enter_if_left()}
  >
    <header>
      <h1>"Written in " <em>"Saturn’s Rings"</em></h1>
      <Toolbar/>
    </header>
    <Stage/>
    <Dock/>
    <Help/>
    <toasts.ToastList/>
    <tooltips.Tooltips/>
  </main>
}
