// Which way the player is looking at the crater.
import ./camera { Angle, mix }
import ./current
import ./grid { Direction }
import ./motion

var turns = 0

// The workshop starts from above, where no cliff can hide a square.
var is_flat_to_play = false
var is_flat_to_build = true
pub live is_flat = if current.is_building { @is_flat_to_build } else { @is_flat_to_play }

live goal = Angle { turns: F64(@turns), tilt: if @is_flat { 0.0 } else { 1.0 } }

// This follows the goal, and takes a moment to get there.
pub var angle = Angle {}

task follow_the_workshop {
  restart on current.is_building

  glide.stop()
  @angle = @goal
}

pub fn turn() {
  @turns += 1
  glide()
}

pub fn toggle_flat() {
  if current.is_building {
    @is_flat_to_build = not @is_flat
  } else {
    @is_flat_to_play = not @is_flat
  }

  glide()
}

// The direction on the map for one on the screen, where north is up.
pub fn on_map(direction: Direction) -> Direction { direction.turned(-@turns) }

pub fn on_screen(direction: Direction) -> Direction { direction.turned(@turns) }

action glide() {
  restart if running

  from = @angle
  to = @goal
  start = await Window.next_frame()
  while not motion.prefers_stillness() {
    part = (await Window.next_frame() - start) / 500.0
    if part >= 1.0 { break }
    eased = part * (2.0 - part)
    @angle = Angle { turns: mix(from.turns, to.turns, eased), tilt: mix(from.tilt, to.tilt, eased) }
  }

  @angle = to
}
