import widgets/toasts
import widgets/tooltips
import ./dock { Dock }
import ./help { Help, press_key }
import ./stage { Stage }
import ./toolbar { BrowserCopier, Copier, Toolbar }

with Copier = BrowserCopier {}

view Page() {
  <main class="dark" on.keydown={press_key(event)}>
    <header>
      <h1>"Written in " <em>"Saturn’s Rings"</em></h1>
      <Toolbar/>
    </header>
    <Stage/>
    <Dock/>
    <Help/>
    <toasts.ToastList/>
    <tooltips.Tooltips/>
  </main>
}
