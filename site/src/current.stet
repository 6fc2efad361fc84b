// The crater that's open, and whether it's being played or built.
import ./faults { Fault, faults_of }
import ./place { Place }
import ./progress
import ./shelf

pub var place = Place.built_in(progress.last_visited())

// This is none for a moment when the crater is deleted.
pub live saved = @place.saved()

// These are none in one of the ten.
pub live id = if @place is :made(id) { some(id) } else { none }
pub live made = if @id is some(id) { shelf.all.get(id) } else { none }
pub live design = @made?.design

// Whether the made crater is in the workshop, where it has to stay while it has any faults.
pub var is_building = false
pub live faults = if @design is some(design) { faults_of(design) } else { List<Fault>() }

// This leaves the game behind, so other files go through `visits.visit`.
pub fn open(destination: Place, to_build: Bool) {
  @place = destination
  @is_building = to_build or not @faults.is_empty()
}

pub fn build_if_faulty() {
  if not @faults.is_empty() { @is_building = true }
}
