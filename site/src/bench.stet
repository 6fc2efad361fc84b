// A made crater on the workshop's bench, with Undo and Redo.
import extra/undo
import ./design { Design }
import ./made { Made, Name }
import ./shifts { Shift, carried_back, carried_on, carrying_back_undoes_a_shift, shifted }

part proofs/bench

// `came_by` is the slide or rotation that led to `made`, if that's what its step was. Each step
// keeps the par, the score and the game that its design had.
pub type Bench { pub readonly made: Made, came_by: Shift? = none, history: undo.History<Step> }
  claim @history.max_steps == 1000

data Step { made: Made, came_by: Shift? }

pub fn Bench.new(made: Made) -> Bench { Bench { made, history: undo.History<Step>.new() } }

// What was known of the old design doesn't hold for the new one.
pub fn Bench.redesign(edit self, design: Design) {
  claim if design == old @made.design {
    self == old self
  } else {
    @made == Made { name: old @made.name, design } and undone(self).made == old @made
  }

  if design != @made.design { @step_to(Made { name: @made.name, design }) }
}

pub fn Bench.rename(edit self, name: Name) {
  claim @made == Made { ..old @made, name }

  if name != @made.name { @step_to(Made { ..@made, name }) }
}

pub fn Bench.shift(edit self, shift: Shift) {
  claim never panics
  claim succeeds == (shifted(old @made, shift) succeeds)
  claim if fails or (old @made).design.is_empty() {
    self == old self
  } else {
    @made == shifted(old @made, shift) and @can_undo() and undone(self).made == old @made
  }

  moved = shifted(@made, shift)
  prove if not @made.design.is_empty() { carried_back(moved, shift, @made.design) == @made } by {
    carrying_back_undoes_a_shift(@made, shift)
  }

  if moved != @made { @step_to(moved, came_by: shift) }
}

fn Bench.step_to(edit self, take made: Made, came_by: Shift? = none) {
  @history.record(Step { made: replace(edit @made, made), came_by: @came_by })
  @came_by = came_by
}

// Takes in what has happened away from the bench, such as a win. After another tab's edit, the
// steps are forgotten, or Undo would erase that tab's work.
pub fn Bench.catch_up(edit self, latest: Made) {
  if latest.name != @made.name or latest.design != @made.design { @history.clear() }
  @made = latest
}

pub fn Bench.can_undo(self) -> Bool { @history.can_undo() }

pub fn Bench.can_redo(self) -> Bool { @history.can_redo() }

pub fn Bench.undo(edit self) {
  claim @made.design != old @made.design or @made == Made { ..old @made, name: @made.name }

  var step = Step { made: @made, came_by: @came_by }
  if not @history.undo(edit step) { return }
  if @came_by is some(shift) { step.made = carried_back(@made, shift, step.made.design) }
  @return_to(step)
}

pub fn Bench.redo(edit self) {
  claim @made.design != old @made.design or @made == Made { ..old @made, name: @made.name }

  var step = Step { made: @made, came_by: @came_by }
  if not @history.redo(edit step) { return }
  if step.came_by is some(shift) { step.made = carried_on(@made, shift, step.made.design) }
  @return_to(step)
}

// A step that changed only the name mustn't take back what has been played since.
fn Bench.return_to(edit self, step: Step) {
  @made = if step.made.design == @made.design {
    Made { ..@made, name: step.made.name }
  } else {
    step.made
  }

  @came_by = step.came_by
}
