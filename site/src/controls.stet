// The strip under the map, which says what's happening and has the buttons for a move.
import icons { Icon }
import ./edits { reason }
import ./grid { Direction }
import ./play
import ./viewpoint
import ./words { advice, describe_plot }
import ./workshop

pub view Controls() {
  live coming = play.session.preview.map(preview => preview.game.outcome())

  <div class="controls">
    <p role="status" class.good={@coming == :won} class.bad={@coming == :flooded}>
      {play.remark else advice(play.session, play.cursor)}
    </p>
    <div class="row">
      <button class="primary" disabled={@coming is none} on.click={play.drop()}>
        "Let it rain"
      </button>
      <button class="ghost" disabled={play.game.outcome() != :playing} on.click={play.show_hint()}>
        <Icon name={icons.lightbulb}/>"Hint"
      </button>
      <button class="ghost" disabled={not play.session.can_undo()} on.click={play.undo()}>
        <Icon name={icons.undo_2}/>"Undo"
      </button>
      <IconButton label="Redo" disabled={not play.session.can_redo()} on.click={play.redo()}>
        <Icon name={icons.redo_2}/>
      </IconButton>
      <IconButton
        label="Start over"
        disabled={not play.session.can_undo()}
        on.click={play.start_over()}
      >
        <Icon name={icons.skip_back}/>
      </IconButton>
    </div>
  </div>
}

pub view WorkshopControls() {
  <div class="controls">
    <p role="status" class.bad={workshop.refusal is not none}>
      if workshop.refusal is some(refusal) {
        {reason(refusal)}
      } else if (workshop.cursor, workshop.scene.plan) is (some(square), some(plan)) {
        {describe_plot(plan.plots[square], square, workshop.scene.game.water.depth(square))}
      } else {
        "Choose a tool, and then press or drag on the map."
      }
    </p>
    <div class="row">
      <IconButton label="Undo" disabled={not workshop.can_undo} on.click={workshop.undo()}>
        <Icon name={icons.undo_2}/>
      </IconButton>
      <IconButton label="Redo" disabled={not workshop.can_redo} on.click={workshop.redo()}>
        <Icon name={icons.redo_2}/>
      </IconButton>
    </div>
  </div>
}

// Each arrow points the way that the crater will go on the screen, however the map is turned.
pub view ShiftButtons() {
  <div class="shifts" role="group" aria-label="Slide or rotate the crater">
    <small>"Slide"</small>
    for way in Direction.all {
      <button
        class="ghost way"
        aria-label="Slide {way.name}"
        on.click={workshop.shift(:slide(way))}
      >
        <Icon name={arrow(viewpoint.on_screen(way))}/>{way.name}
      </button>
    }
    <button class="ghost rotate" aria-label="Rotate the crater" on.click={workshop.shift(:rotate)}>
      <Icon name={icons.rotate_cw_square}/>
      <span>"Rotate" <span class="wide-only">" the crater"</span></span>
    </button>
  </div>
}

table arrow(direction: Direction) -> icons.Drawing {
  :north => icons.arrow_up
  :east  => icons.arrow_right
  :south => icons.arrow_down
  :west  => icons.arrow_left
}

pub view ViewButtons() {
  <div class="view-buttons">
    <IconButton label="Turn the map" on.click={viewpoint.turn()}>
      <Icon name={icons.rotate_cw}/>
    </IconButton>
    <IconButton
      label="Look from above"
      aria-pressed={viewpoint.is_flat}
      on.click={viewpoint.toggle_flat()}
    >
      <Icon name={icons.map}/>
    </IconButton>
  </div>
}

pub view IconButton(label: Str, children: view(), ...button) {
  <button class="ghost icon" aria-label={label} data-tip={label} ...>children()</button>
}
