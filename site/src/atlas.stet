// The dialog for choosing a crater.
import browser
import widgets/dialog
import ./camera { Angle, Camera }
import ./crater { Crater }
import ./craters { craters }
import ./game { Game }
import ./paint/brush { Brush }
import ./paint/picture { paint_island }
import ./play
import ./progress
import ./scene { Scene }

pub view Atlas(on.close) {
  <dialog.Dialog class="atlas" aria-label="Choose a crater" on.close={on.close()}>
    <header class="row">
      <h2>"Choose a crater"</h2>
      <p class="muted end">"{progress.solved_count} of {craters.size} solved"</p>
      <button on.click={on.close()}>"Close"</button>
    </header>
    <div class="islands">
      for number, crater in craters key number {
        <button
          class="plain"
          aria-current={number == play.number}
          on.click={
            play.visit(number)
            on.close()
          }
        >
          <canvas
            width="520"
            height="420"
            aria-hidden="true"
            on.mount={paint_miniature(element, crater)}
          ></canvas>
          <strong>{crater.name}</strong>
          <small class.good={progress.fewest_moves(crater) is not none}>{standing(crater)}</small>
        </button>
      }
    </div>
  </dialog.Dialog>
}

fn standing(crater: Crater) -> Text {
  moves = progress.fewest_moves(crater) else return "Par {crater.par()}"
  sign = if moves <= crater.par() { "★" } else { "✓" }
  "{sign} {moves.with_noun("move", "moves")}, par {crater.par()}"
}

fn paint_miniature(canvas: HTMLCanvasElement, crater: Crater) {
  pen = canvas.get_context("2d") else return
  camera = Camera(crater.land, Angle {}, F64(canvas.width), F64(canvas.height))
  paint_island(Brush { pen, camera, time: 0.0 }, Scene(Game(crater)))
}
