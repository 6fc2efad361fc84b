// The dialog that explains the rules.
import widgets/dialog
import widgets/shortcuts
import ./boats { draft, leeway }
import ./building_keys
import ./keys
import ./land { max_height }

pub view Help(on.close) {
  <dialog.Dialog class="help" aria-label="How to play" on.close={on.close()}>
    <header class="row">
      <h2>"How to play"</h2>
      <button class="end" on.click={on.close()}>"Close"</button>
    </header>
    <div class="columns">
      <div>
        <h3>"The aim"</h3>
        <p>
          "Have every boat afloat at its jetty, with each of their lakes within {leeway} cm of its "
          "flag’s mark, before the rains run out. No lake may cover the village."
        </p>
        <h3>"A turn"</h3>
        <p>
          "Lift a pale block of ash, even from under water, and drop it on the next square. Then it "
          "rains. Ash can’t go on a house, a boat or a jetty, or higher than {max_height} m. The "
          "number on a square is its height."
        </p>
        <h3>"The water"</h3>
        <p>
          "Rain runs toward the lowest ground, even if that’s the bed of a high lake. A lake fills "
          "to its lowest outlet, and the rest spills over. If two are equally low, the preview "
          "shows which it takes. Nothing passes between corners. A barrel is one centimeter on one "
          "square."
        </p>
        <h3>"The boats"</h3>
        <p>"After a rain, a boat sails to its jetty if it has {draft} cm of water all the way."</p>
        <h3>"Your own craters"</h3>
        <p>
          "From Craters, start a new crater or a copy. Choose a tool, and press or drag on the map. "
          "Win your crater once to set its par, and then Share gives you a link to send."
        </p>
        <p>
          "Slide moves the whole crater one square, and north is always toward row 1. Rotate gives it "
          "a quarter turn clockwise, while “Turn the map” changes only your view. A moved crater "
          "plays as it did, and keeps its par, your score and your game."
        </p>
      </div>
      <div>
        <h3>"The preview"</h3>
        <p>
          "Hold a block over a square, or tap the square once, to see exactly what will happen. "
          "White stripes will flood, gold stripes will dry out, and each boat is where it will be."
        </p>
        <h3>"Keys"</h3>
        <p>"The arrows choose a square, and Enter lifts or drops."</p>
        <shortcuts.Sheet commands={keys.commands}/>
        <h3>"Keys in the workshop"</h3>
        <p>
          "Enter uses the tool, and so does Shift with an arrow. A digit picks the amount or the boat."
        </p>
        <shortcuts.Sheet commands={building_keys.commands}/>
      </div>
    </div>
  </dialog.Dialog>
}
