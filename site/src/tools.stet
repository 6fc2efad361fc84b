// The workshop's tools, and what each is set to.
import ./edits { Paint }
import ./fleet { Boat }
import ./words { whole_number }

pub table Tool | label: Str | shortcut: Str | use: Str {
  rock         | "Rock"     | "r"           | "Meters of rock"
  ash          | "Ash"      | "a"           | "Blocks of ash on top"
  outside      | "Outside"  | "o"           | "Takes a square out of the crater, with its ash and water."
  water        | "Water"    | "w"           | "Barrels to start with"
  house        | "House"    | "h"           | "A house stands on bare rock, and has to stay dry."
  boat         | "Boat"     | "b"           | "Which boat"
  jetty        | "Jetty"    | "j"           | "Whose jetty"
  remove       | "Remove"   | "x"           | "Takes away a house, a boat or a jetty."
}

var tool = Tool.rock
var meters = 5
var blocks = 1
var barrels = "100"
var boat = Boat.poppy

// This is none while the barrels aren't a number.
pub live paint: Paint? = match @tool {
  :rock => :rock(@meters)
  :ash => :ash(@blocks)
  :outside => :outside
  :water => whole_number(@barrels).map(amount => Paint.water(amount))
  :house => :house
  :boat => :boat(@boat)
  :jetty => :jetty(@boat)
  :remove => :no_fixture
}

pub fn choose(choice: Tool) { @tool = choice }

// A digit picks one of the choices that the tool offers.
pub fn choose_amount(digit: Int) {
  if @tool == :rock and digit > 0 { @meters = digit }
  if @tool == :ash and digit < 9 { @blocks = digit }
  if @tool is :boat | :jetty and Boat.all.get(digit - 1) is some(choice) { @boat = choice }
}

pub view Tools() {
  <section class="tools" aria-label="Tools">
    <div class="kinds">
      for choice in Tool.all {
        <button class="ghost" aria-pressed={choice == @tool} on.click={@tool = choice}>
          {choice.label}
        </button>
      }
    </div>
    <div class="setting">
      <small>{@tool.use}</small>
      match @tool {
        :rock => <Amounts label={@tool.use} least={1} amount={edit @meters}/>
        :ash => <Amounts label={@tool.use} least={0} amount={edit @blocks}/>
        :water => <input aria-label={@tool.use} inputmode="numeric" value={edit @barrels}/>
        :boat | :jetty => <div class="choices" role="group" aria-label={@tool.use}>
          for choice in Boat.all {
            <button class="ghost" aria-pressed={choice == @boat} on.click={@boat = choice}>
              {choice.label}
            </button>
          }
        </div>
        :outside | :house | :remove => ""
      }
    </div>
  </section>
}

view Amounts(label: Str, least: Int, edit amount: Int) {
  <div class="choices" role="group" aria-label={label}>
    for choice in least..least + 9 {
      <button class="ghost" aria-pressed={choice == @amount} on.click={@amount = choice}>
        "{choice}"
      </button>
    }
  </div>
}
