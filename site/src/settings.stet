// The workshop's panel, which has all that isn't set or seen on the map.
import icons { Icon }
import widgets/toasts
import ./current
import ./edits { Refusal, reason }
import ./tools { Tools }
import ./words { listed, meters }
import ./workshop

pub view Settings() {
  <div class="panel">
    <Tools/>
    <Faults/>
    <Marks/>
    <Rains/>
    <Lakes/>
  </div>
}

view Faults() {
  <section>
    <h3>
      if current.faults.is_empty() { "Ready to play" } else { "Before it can be played" }
    </h3>
    <ul class="faults bad">
      for at, fault in current.faults key at { <li>{fault.reason()}</li> }
    </ul>
    // These words never change, or leaving a field could shift the button that's being pressed.
    if current.faults.is_empty() {
      <p>
        "A win sets the par, and lets you share. Any edit but a new name, a slide or a rotation "
        "clears the par, your score and your game, and Undo brings them back."
      </p>
    }
  </section>
}

view Marks() {
  if workshop.saved_scene.jetties.is_empty() { return }
  <section>
    <h3>"Marks, in meters"</h3>
    <div class="marks">
      for jetty in workshop.saved_scene.jetties key jetty.boat {
        <label>
          {jetty.boat.label}
          <input
            aria-label="{jetty.boat.label}’s mark"
            inputmode="decimal"
            value={meters(jetty.mark)}
            on.change={workshop.set_mark(jetty.boat, value) catch refusal { refuse(refusal) }}
          />
        </label>
      }
    </div>
  </section>
}

view Rains() {
  <section>
    <h3>"Forecast, in cm of rain"</h3>
    <div class="rains">
      for day, rain in workshop.design.forecast key day {
        <input
          aria-label="Rain {day + 1}"
          inputmode="numeric"
          value="{rain}"
          on.change={workshop.set_rain(day, value) catch refusal { refuse(refusal) }}
        />
      }
    </div>
    <div class="row">
      <button class="ghost small" on.click={workshop.add_rain() catch refusal { refuse(refusal) }}>
        <Icon name={icons.plus}/>"Add a rain"
      </button>
      <button
        class="ghost small"
        on.click={workshop.remove_rain() catch refusal { refuse(refusal) }}
      >
        <Icon name={icons.minus}/>"Remove the last"
      </button>
    </div>
  </section>
}

pub view NameField(name: Str) {
  <input
    class="name"
    aria-label="Name"
    value={name}
    on.change={workshop.rename(value) catch refusal { refuse(refusal) }}
  />
}

// On a phone, the strip under the map may be far from the field.
fn refuse(refusal: Refusal) { toasts.show(reason(refusal), kind: :error) }

view Lakes() {
  live water = workshop.scene.game.water

  <section>
    <h3>"Starting lakes"</h3>
    <ul class="lakes">
      for at, lake in @water.lakes() key at {
        <li>"{listed(lake.sorted())} at {meters(@water.surface[lake[0]])} m"</li>
      }
    </ul>
    <p class="muted">
      "{@water.barrels().with_commas()} barrels in all, with a centimeter of drizzle."
    </p>
  </section>
}
