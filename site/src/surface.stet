// The canvas that shows the crater, and hears the pointer, in play and in the workshop alike.
import browser
import ./camera { Camera, Point }
import ./current
import ./motion
import ./paint/brush { Brush }
import ./paint/picture { paint }
import ./play
import ./scene { Scene, choosing }
import ./viewpoint
import ./workshop

pub data Pointing { camera: Camera, point: Point }

live shown = if current.is_building {
  Scene { ..workshop.scene, cursor: workshop.cursor }
} else if motion.playback is some(playback) {
  Scene { ..playback.scene(), cursor: play.cursor }
} else {
  choosing(play.session, play.cursor)
}

// A press is followed by any drags, and then by a release, unless the browser abandons it.
// `on.leave` says whether the pointer that left is one that's being followed, and `on.confirm` is
// for Enter and Space.
pub view Surface(
  on.hover: Pointing,
  on.press: Pointing,
  on.drag: Pointing,
  on.release: Pointing,
  on.abandon,
  on.leave: Bool,
  on.confirm: KeyEvent,
  ...canvas,
) {
  // The pointer that's down. It goes with its canvas, since nothing else would hear its press end.
  var pressing: Int? = none

  // While one finger is down, the others are ignored.
  fn follows(event: PointerEvent) -> Bool { @pressing is none or @pressing == event.id }

  <canvas
    id="map"
    role="application"
    tabindex="0"
    on.mount={await keep_painting(element)}
    on.keydown.enter.prevent={on.confirm(event)}
    on.keydown.space.prevent={on.confirm(event)}
    on.pointerdown={
      if event.button != 0 or not follows(event) { return }
      @pressing = event.id
      on.press(pointing(event))
    }
    on.pointermove={
      if not follows(event) { return }
      if @pressing is none { on.hover(pointing(event)) } else { on.drag(pointing(event)) }
    }
    on.pointerup={
      if follows(event) and @pressing.take() is not none { on.release(pointing(event)) }
    }
    on.pointercancel={if follows(event) and @pressing.take() is not none { on.abandon() }}
    on.pointerleave={if not event.touch and not event.pen { on.leave(follows(event)) }}
    ...
  ></canvas>
}

fn pointing(event: PointerEvent) -> Pointing {
  Pointing {
    camera: camera_for(event.width, event.height),
    point: Point { x: event.x, y: event.y },
  }
}

fn camera_for(width: F64, height: F64) -> Camera {
  Camera(@shown.frame(), viewpoint.angle, width, height)
}

fn keep_painting(canvas: HTMLCanvasElement) {
  pen = canvas.get_context("2d") else return
  loop {
    now = await Window.next_frame()
    time = if motion.prefers_stillness() { 0.0 } else { now / 1000.0 }
    box = canvas.get_bounding_client_rect()
    clear(pen, box.width, box.height)
    paint(Brush { pen, camera: camera_for(box.width, box.height), time }, @shown)
  }
}

// Gives the canvas a pixel for each of the screen's, and leaves the pen measuring in CSS pixels.
fn clear(pen: CanvasRenderingContext2D, width: F64, height: F64) {
  ratio = window.device_pixel_ratio
  canvas = pen.canvas
  across = (width * ratio).round().to_int_clamped(1, 8192)
  down = (height * ratio).round().to_int_clamped(1, 8192)
  if canvas.width != across { canvas.width = across }
  if canvas.height != down { canvas.height = down }
  pen.reset_transform()
  pen.clear_rect(0, 0, across, down)
  pen.scale(ratio, ratio)
}
