import widgets/toasts
import widgets/tooltips
import ./dock { Dock }
import ./stage { Stage }
import ./toolbar { Toolbar }

view Page() {
  <main class="dark">
    <header>
      <hgroup>
        <h1>"Written in " <em>"Saturn’s Rings"</em></h1>
      </hgroup>
      <Toolbar/>
    </header>
    <Stage/>
    <Dock/>
    <toasts.ToastList/>
    <tooltips.Tooltips/>
  </main>
}
