// "Your craters", as the browser keeps them. Each is a record of its own, under an id, so saving
// one never touches another.
import storage
import uuid
import ./made { Made }

live kept = storage.records<Made>("craters")

pub live all = @kept.all
pub live is_loading = @kept.is_loading

// Ids sort by age, so the oldest comes first.
pub live ids = @all.keys().sorted()

pub fn add(made: Made) -> Text {
  newest = uuid.parse(@ids.last() else "")
  id = "{uuid.v7_after(newest, Clock.now(), Random.bytes(16))}"
  put(id, made)
  id
}

pub fn put(id: Str, made: Made) {
  if @all.get(id) != made { @kept.set(id, made) }
}

pub fn change(id: Str, make_change: fn(edit Made)) { @kept.change(id, make_change) }

pub fn remove(id: Str) { @kept.remove(id) }
