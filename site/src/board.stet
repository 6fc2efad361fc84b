// The canvas that shows the crater.
import browser
import ./building_keys
import ./camera { Camera, Point }
import ./current
import ./keys
import ./motion
import ./paint/brush { Brush }
import ./paint/picture { paint }
import ./play
import ./pointer { Pointing }
import ./scene { Scene, choosing }
import ./strokes
import ./viewpoint
import ./workshop

live shown = if current.is_building {
  Scene { ..workshop.scene, cursor: workshop.cursor }
} else if motion.playback is some(playback) {
  Scene { ..playback.scene(), cursor: play.cursor }
} else {
  choosing(play.session, play.cursor)
}

pub view Board() {
  <canvas
    id="map"
    role="application"
    tabindex="0"
    aria-label="The crater. The arrow keys choose a square, and Enter lifts or drops a block."
    on.keydown.enter.prevent={if not event.repeat { keys.confirm() }}
    on.keydown.space.prevent={if not event.repeat { keys.confirm() }}
    on.mount={
      pointer.forget()
      await keep_painting(element)
    }
    on.pointerdown={if event.button == 0 { pointer.down(event.id, pointing(event)) }}
    on.pointermove={pointer.move(event.id, pointing(event))}
    on.pointerup={pointer.up(event.id, pointing(event))}
    on.pointercancel={pointer.cancel(event.id)}
    on.pointerleave={if not event.touch and not event.pen { pointer.leave(event.id) }}
    class.grab={play.cursor is some(square) and play.game.can_lift(square)}
    class.grabbing={play.session.held is not none}
  ></canvas>
}

pub view DrawingBoard() {
  <canvas
    id="map"
    role="application"
    tabindex="0"
    aria-label="Your crater. The arrow keys choose a square, and Enter uses the tool on it."
    on.keydown.enter.prevent={building_keys.confirm()}
    on.keydown.space.prevent={building_keys.confirm()}
    on.mount={
      strokes.forget()
      await keep_painting(element)
    }
    on.pointerdown={if event.button == 0 { strokes.down(event.id, pointing(event)) }}
    on.pointermove={strokes.move(event.id, pointing(event))}
    on.pointerup={strokes.up(event.id)}
    on.pointercancel={strokes.cancel(event.id)}
    on.pointerleave={if not event.touch and not event.pen { workshop.point_at(none) }}
  ></canvas>
}

fn pointing(event: PointerEvent) -> Pointing {
  Pointing {
    camera: camera_for(event.width, event.height),
    point: Point { x: event.x, y: event.y },
  }
}

fn camera_for(width: F64, height: F64) -> Camera {
  Camera(@shown.frame(), viewpoint.angle, width, height)
}

fn keep_painting(canvas: HTMLCanvasElement) {
  pen = canvas.get_context("2d") else return
  loop {
    now = await Window.next_frame()
    time = if motion.prefers_stillness() { 0.0 } else { now / 1000.0 }
    box = canvas.get_bounding_client_rect()
    clear(pen, box.width, box.height)
    paint(Brush { pen, camera: camera_for(box.width, box.height), time }, @shown)
  }
}

// Gives the canvas a pixel for each of the screen's, and leaves the pen measuring in CSS pixels.
fn clear(pen: CanvasRenderingContext2D, width: F64, height: F64) {
  ratio = window.device_pixel_ratio
  canvas = pen.canvas
  across = (width * ratio).round().to_int_clamped(1, 8192)
  down = (height * ratio).round().to_int_clamped(1, 8192)
  if canvas.width != across { canvas.width = across }
  if canvas.height != down { canvas.height = down }
  pen.reset_transform()
  pen.clear_rect(0, 0, across, down)
  pen.scale(ratio, ratio)
}
