// Runs the playback of the latest move. The move has been made already, so this only shows it.
import ./game { Game }
import ./playback { Playback }

pub var playback: Playback? = none

pub fn prefers_stillness() -> Bool { Window.matches_media("(prefers-reduced-motion: reduce)") }

pub fn show_move(before: Game, after: Game) {
  if not prefers_stillness() { @playback = Playback { before, after } }
}

pub fn cut_short() { @playback = none }

task play_back {
  run while @playback is not none

  var last_frame = await Window.next_frame()
  loop {
    now = await Window.next_frame()
    if edit @playback is some(playback) { playback.seconds += (now - last_frame) / 1000.0 }
    if @playback is some(playback) and playback.is_over() { @playback = none }
    last_frame = now
  }
}
