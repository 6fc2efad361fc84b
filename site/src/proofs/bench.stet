// What holds across several of the bench's steps.
part of bench

// Whatever has been won or played since a slide or a rotation, its Undo carries all of that back.
pub proof fn undoing_a_shift_loses_nothing(bench: Bench, shift: Shift, played: Made) {
  require not bench.made().design.is_empty() and shifted(bench.made(), shift) succeeds
  require played.name == bench.made().name and played.design == shifted(bench.made(), shift).design

  spec back = undone(caught_up(after_shift(bench, shift), played)).made()
  claim back.design == bench.made().design and shifted(back, shift) == played

  shifts.carrying_back_loses_nothing(played, shift, bench.made().design)
}

// Redo does just what Slide or Rotate would, whatever has been won or played since the Undo.
pub proof fn redoing_a_shift_loses_nothing(bench: Bench, shift: Shift, played: Made) {
  require not bench.made().design.is_empty() and shifted(bench.made(), shift) succeeds
  require played.name == bench.made().name and played.design == bench.made().design
  claim redone(caught_up(undone(after_shift(bench, shift)), played)).made()
    == shifted(played, shift)
}

// What each of these would leave, for these claims and bench.stet's.
fn undone(take bench: Bench) -> Bench {
  bench.undo()
  bench
}

fn redone(take bench: Bench) -> Bench {
  bench.redo()
  bench
}

fn after_shift(take bench: Bench, shift: Shift) -> Bench {
  bench.shift(shift)
  bench
}

fn caught_up(take bench: Bench, latest: Made) -> Bench {
  bench.catch_up(latest)
  bench
}
