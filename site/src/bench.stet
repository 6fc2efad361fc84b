// A made crater on the workshop's bench, with Undo and Redo.
import extra/undo
import ./design { Design }
import ./made { Made, Name }
import ./shifts { Course, Shift, carried, shifted }

part proofs/bench

// Each step keeps the par, the score and the game that its design had. `came_by` is the slide or
// rotation that led to it, if one did.
data Step { made: Made, came_by: Shift? = none }

pub type Bench { step: Step, history: undo.History<Step> }
  claim @history.max_steps == 1000

pub fn Bench.new(made: Made) -> Bench {
  Bench { step: Step { made }, history: undo.History<Step>.new() }
}

pub fn Bench.made(self) -> read Made { @step.made }

// What was known of the old design doesn't hold for the new one.
pub fn Bench.redesign(edit self, design: Design) {
  claim if design == old @made().design {
    self == old self
  } else {
    @made() == Made { name: old @made().name, design } and undone(self).made() == old @made()
  }

  if design != @made().design { @step_to(Step { made: Made { name: @made().name, design } }) }
}

pub fn Bench.rename(edit self, name: Name) {
  claim @made() == Made { ..old @made(), name }

  if name != @made().name { @step_to(Step { made: Made { ..@made(), name } }) }
}

pub fn Bench.shift(edit self, shift: Shift) {
  claim never panics
  claim succeeds == (shifted(old @made(), shift) succeeds)
  claim if fails or (old @made()).design.is_empty() {
    self == old self
  } else {
    @made() == shifted(old @made(), shift) and @can_undo() and undone(self).made() == old @made()
  }

  moved = shifted(@made(), shift)
  proof shifts.carrying_back_undoes_a_shift(@made(), shift)
  if moved != @made() { @step_to(Step { made: moved, came_by: shift }) }
}

fn Bench.step_to(edit self, take next: Step) { @history.record(replace(edit @step, next)) }

// Takes in what has happened away from the bench, such as a win. After another tab's edit, the
// steps are forgotten, or Undo would erase that tab's work.
pub fn Bench.catch_up(edit self, latest: Made) {
  if latest.name != @made().name or latest.design != @made().design { @history.clear() }
  @step.made = latest
}

pub fn Bench.can_undo(self) -> Bool { @history.can_undo() }

pub fn Bench.can_redo(self) -> Bool { @history.can_redo() }

pub fn Bench.undo(edit self) {
  claim @made().design != old @made().design
    or @made() == Made { ..old @made(), name: @made().name }

  left = copy @step
  if @history.undo(edit @step) { @step.take_over(left, :back) }
}

pub fn Bench.redo(edit self) {
  claim @made().design != old @made().design
    or @made() == Made { ..old @made(), name: @made().name }

  left = copy @step
  if @history.redo(edit @step) { @step.take_over(left, :forward) }
}

// A new name, a slide or a rotation doesn't part a crater from its par, score and game. So across
// one of those, they come from the step that's being left, which has all that was played since.
fn Step.take_over(edit self, left: Step, course: Course) {
  shift_between = if course == :forward { @came_by } else { left.came_by }
  if @made.design == left.made.design {
    @made = Made { ..left.made, name: @made.name }
  } else if shift_between is some(shift) {
    @made = carried(left.made, shift, course, @made.design)
  }
}
