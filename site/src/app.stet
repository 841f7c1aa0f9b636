import icons { Icon }
import widgets/toasts
import ./session
import ./stage { Stage }

view Page() {
  <main class="dark">
    <header>
      <hgroup>
        <h1>"Written in " <em>"Saturn’s Rings"</em></h1>
      </hgroup>
    </header>
    <Stage/>
    <footer class="dock">
      <button class="primary play" on.click={session.play_or_pause()}>
        if session.is_playing {
          <Icon name={icons.pause}/>"Pause"
        } else {
          <Icon name={icons.play}/>"Play"
        }
      </button>
    </footer>
    <toasts.ToastList/>
  </main>
}
