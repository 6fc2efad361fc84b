// The workshop's panel: the tools, what stops the crater from being played, and the lakes that it starts with.
import ./play
import ./tools { Tools }
import ./words { listed, meters }
import ./workshop

pub view Settings() {
  <div class="panel">
    <Tools/>
    <Faults/>
    <Lakes/>
  </div>
}

view Faults() {
  <section>
    <h3>
      if play.faults.is_empty() { "Ready to play" } else { "Before it can be played" }
    </h3>
    <ul class="faults bad">
      for at, fault in play.faults key at { <li>{fault.reason()}</li> }
    </ul>
    if play.faults.is_empty() and play.made is some(made) {
      <p>
        if made.best is some(best) { "Your best is {best.with_noun("move", "moves")}. " }
        if made.win.is_empty() {
          "Win it once to set its par, and then you can share it."
        } else {
          "Any edit but a new name clears the par, the score and the game. Undo brings them back."
        }
      </p>
    }
  </section>
}

view Lakes() {
  live water = workshop.scene.game.water

  <section>
    <h3>"Starting lakes"</h3>
    <ul class="lakes">
      for at, lake in @water.lakes() key at {
        <li>"{listed(lake.sorted())} at {meters(@water.surface[lake[0]])} m"</li>
      }
    </ul>
    <p class="muted">
      "{@water.barrels().with_commas()} barrels in all, with a centimeter of drizzle."
    </p>
  </section>
}
