import widgets/toasts
import ./dock { Dock }
import ./stage { Stage }

view Page() {
  <main class="dark">
    <header>
      <hgroup>
        <h1>"Written in " <em>"Saturn’s Rings"</em></h1>
      </hgroup>
    </header>
    <Stage/>
    <Dock/>
    <toasts.ToastList/>
  </main>
}
