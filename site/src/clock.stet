// Where the rings are in their cycle. Controls move the clock through `session.perform`.
import ./orbit { Moment, tick_of }
import ./player { Player }
import ./session

const longest_frame_ms = 250

pub var player = Player.held_at(0)

pub live moment = @player.moment()
pub live is_playing = @player.is_playing()
pub live is_at_moment = @player.tick == tick_of(@moment)

task keep_time {
  var last_frame = await Window.next_frame()
  loop {
    now = await Window.next_frame()

    // A hidden tab gets no frames, so a long gap counts as a short one.
    ms = (now.round() - last_frame.round()).to_int_clamped(0, longest_frame_ms)
    @player.advance(ms, session.stops)
    last_frame = now
  }
}

fn prefers_stillness() -> Bool { Window.matches_media("(prefers-reduced-motion: reduce)") }

pub fn begin_with(first: Moment) {
  @player = if prefers_stillness() {
    Player.held_at(first)
  } else {
    Player.approaching(first, session.stops)
  }
}

pub fn go_to(target: Moment) {
  if prefers_stillness() { @player = Player.held_at(target) } else { @player.mode = :held(target) }
}

// Stops at once, since a glide would scatter a message that has only been given another moment.
pub fn jump_to(target: Moment) { @player = Player.held_at(target) }

pub fn play_or_pause() {
  if @is_playing { go_to(@moment) } else { @player.mode = :running }
}

// Stops at the nearest moment without gliding there, so that ink stays where it's put.
pub fn stop_dead() { @player = Player.held_at(@moment) }
