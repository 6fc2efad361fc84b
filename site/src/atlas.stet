// The dialog for choosing a crater.
import browser
import icons { Icon }
import widgets/dialog
import ./camera { Angle, Camera }
import ./crater { Crater }
import ./craters { craters }
import ./current
import ./design { blank, design_of }
import ./faults { faults_of }
import ./game { Game }
import ./made { Made, copy_of }
import ./paint/brush { Brush }
import ./paint/picture { paint_island }
import ./place { Place }
import ./progress
import ./scene { Scene }
import ./shelf
import ./visits
import ./words { par_label }

pub view Atlas(on.close) {
  fn start(made: Made) {
    visits.visit(:made(shelf.add(made)), to_build: true)
    on.close()
  }

  <dialog.Dialog class="atlas" aria-label="Choose a crater" on.close={on.close()}>
    <header class="row">
      <h2>"Choose a crater"</h2>
      <p class="muted end">"{progress.solved_count} of {craters.size} solved"</p>
      <button on.click={on.close()}>"Close"</button>
    </header>
    <div class="islands">
      for number, crater in craters key number {
        <Island
          place={:built_in(number)}
          crater={crater}
          best={progress.fewest_moves(crater)}
          on.leave={on.close()}
          on.duplicate={start(copy_of(crater.name, design_of(crater), crater.solution))}
        />
      }
    </div>
    <header class="row">
      <h3>"Your craters"</h3>
      <button class="primary end" on.click={start(Made { name: "Untitled", design: blank })}>
        <Icon name={icons.plus}/>"New crater"
      </button>
    </header>
    if shelf.ids.is_empty() {
      <p class="muted">"Craters that you build or are sent are kept here."</p>
    }
    <div class="islands yours">
      for id in shelf.ids {
        made = shelf.all.get(id) else continue
        <Island
          place={:made(id)}
          crater={made.crater()}
          best={made.best}
          is_playable={faults_of(made.design).is_empty()}
          on.leave={on.close()}
          on.duplicate={start(copy_of(made.name, made.design, made.win))}
        />
      }
    </div>
  </dialog.Dialog>
}

view Island(
  place: Place,
  crater: Crater,
  best: Int?,
  is_playable: Bool = true,
  on.leave,
  on.duplicate,
) {
  <div class="island">
    <button
      class="plain"
      aria-current={place == current.place}
      on.click={
        visits.visit(place)
        on.leave()
      }
    >
      <canvas
        width="520"
        height="420"
        aria-hidden="true"
        on.mount={paint_miniature(element, crater)}
      ></canvas>
      <strong>{crater.name}</strong>
      <small class.good={best is not none}>
        if is_playable { {standing(crater, best)} } else { "Can’t be played yet" }
      </small>
    </button>
    <div class="row">
      <button class="ghost small" aria-label="Copy {crater.name}" on.click={on.duplicate()}>
        "Copy"
      </button>
      if place is :made(id) {
        <button
          class="ghost small"
          aria-label="Delete {crater.name}"
          on.click={ask_to_delete(id, crater.name)}
        >
          "Delete"
        </button>
      }
    </div>
  </div>
}

action ask_to_delete(id: Text, name: Text) {
  skip if running

  detail = "Its par, your best score and your game go with it."
  if await dialog.confirm(
    "Delete “{name}”?",
    detail: detail,
    accept: "Delete",
    is_destructive: true,
  ) {
    shelf.remove(id)
  }
}

fn standing(crater: Crater, best: Int?) -> Text {
  moves = best else return par_label(crater)
  sign = if moves <= crater.par() { "★" } else { "✓" }
  "{sign} {moves.with_noun("move", "moves")}, par {crater.par()}"
}

fn paint_miniature(canvas: HTMLCanvasElement, crater: Crater) {
  pen = canvas.get_context("2d") else return
  camera = Camera(crater.land, Angle {}, F64(canvas.width), F64(canvas.height))
  paint_island(Brush { pen, camera, time: 0.0 }, Scene(Game(crater)))
}
