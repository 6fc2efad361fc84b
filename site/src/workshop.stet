// The crater that's being built, and what its maker can do to it.
import ./bench { Bench }
import ./current
import ./design { Design, blank }
import ./edits { Refusal, Stroked, stroked, with_mark, with_rains }
import ./fleet { Boat }
import ./grid { Square }
import ./made { name_from }
import ./scene { building }
import ./shelf
import ./shifts { Shift }
import ./tools
import ./words { centimeters, whole_number }

// Each crater keeps its Undo until the page is closed, through any play and any visits to others.
var benches = Map<Text, Bench>()
pub live can_undo = current.id is some(id) and @benches.get(id)?.can_undo() == true
pub live can_redo = current.id is some(id) and @benches.get(id)?.can_redo() == true

// The squares that a drag has been over. They show at once, and become one edit when it ends.
var stroke = List<Square>()

pub live design = current.design else blank
pub live saved_scene = building(@design)

live draft = if tools.paint is some(paint) {
  stroked(@design, @stroke, paint)
} else {
  Stroked { design: @design, refusal: :bad_barrels }
}

pub live scene = if @stroke.is_empty() { @saved_scene } else { building(@draft.design) }

pub var cursor: Square? = none

// Why a slide, or some of the latest stroke, was refused. It shows until the maker moves on.
pub var refusal: Refusal? = none

// Another tab's edit turns this tab's Undo off at once, and not only when it's next pressed.
task follow_the_shelf {
  restart on current.made

  (some(id), some(made)) = (current.id, current.made) else return
  if edit @benches.get(id) is some(bench) { bench.catch_up(made) }
}

task start_afresh {
  restart on current.place, current.is_building

  cancel_stroke()
  @cursor = none
}

// Every edit goes through here, and so reaches only the crater that's open.
fn work(change: fn(edit Bench)) {
  (some(id), some(made)) = (current.id, current.made) else return
  edit bench = @benches.get_or_insert(id, Bench(made))
  bench.catch_up(made)
  change(edit bench)
  shelf.put(id, bench.made())
}

pub fn point_at(square: Square?) {
  if square != @cursor and square is not none { @refusal = none }
  @cursor = square
}

pub fn extend_stroke(square: Square) {
  if @stroke.last() == square { return }
  @stroke.retain(other => other != square)
  @stroke.push(square)
}

pub fn finish_stroke() {
  if @stroke.is_empty() { return }
  finished = @draft
  @stroke = []
  @refusal = finished.refusal
  redesign(finished.design)
}

pub fn cancel_stroke() {
  @stroke = []
  @refusal = none
}

pub fn rename(typed: Str) {
  name = name_from(typed)
  work(bench => bench.rename(name))
}

pub fn set_mark(boat: Boat, typed: Str) {
  redesign(with_mark(@design, boat, centimeters(typed) else fail Refusal.bad_mark))
}

pub fn set_rain(day: Int, typed: Str) {
  var amounts = rains()
  amounts[day] = whole_number(typed) else fail Refusal.bad_rain
  redesign(with_rains(@design, amounts))
}

// A new rain is as heavy as the one before it.
pub fn add_rain() {
  redesign(with_rains(@design, rains() + rains()[rains().size - 1..]))
}

pub fn remove_rain() { redesign(with_rains(@design, rains()[..rains().size - 1])) }

fn rains() -> List<Int> { @design.forecast.map(rain => Int(rain)) }

fn redesign(latest: Design) { work(bench => bench.redesign(latest)) }

pub fn shift(how: Shift) {
  cancel_stroke()
  work(bench => bench.shift(how) catch refused { @refusal = refused })
}

pub fn undo() {
  cancel_stroke()
  work(bench => bench.undo())
}

pub fn redo() {
  cancel_stroke()
  work(bench => bench.redo())
}
