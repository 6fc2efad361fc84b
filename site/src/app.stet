// Lakes in the Crater: move a block of ash before each rainfall, and float every boat to its jetty.
import icons { Icon }
import widgets/dialog
import widgets/toasts
import widgets/tooltips
import ./atlas { Atlas }
import ./board { Board, DrawingBoard }
import ./building_keys
import ./controls { Controls, IconButton, ShiftButtons, ViewButtons, WorkshopControls }
import ./craters { craters }
import ./current
import ./double_presses
import ./ending { Ending }
import ./help { Help }
import ./keys
import ./made { Made }
import ./motion
import ./panel { Panel }
import ./play
import ./settings { NameField, Settings }
import ./sharing { BadLink, ShareButton }
import ./shelf
import ./sound
import ./typing
import ./visits
import ./words { par_label }

claim before shelf.remove(_) { dialog.confirm returned true }

var shows_atlas = false
var shows_help = false

task follow_links {
  run while sharing.is_link_waiting

  @shows_atlas = false
  @shows_help = false
  sharing.open_link()
}

view Page() {
  <div
    class="app dark"
    on.mount={
      double_presses.watch()
      typing.watch()
    }
    on.keydown={if current.is_building { building_keys.press(event) } else { keys.press(event) }}
  >
    <header class="top">
      <h1>"Lakes in the Crater"</h1>
      <button class="ghost" aria-label="Craters" on.click={@shows_atlas = true}>
        <Icon name={icons.mountain}/><span class="wide-only">"Craters"</span>
      </button>
      <IconButton
        label={if sound.is_on { "Turn the sound off" } else { "Turn the sound on" }}
        on.click={sound.toggle()}
      >
        <Icon name={if sound.is_on { icons.volume_2 } else { icons.volume_x }}/>
      </IconButton>
      <IconButton label="How to play" on.click={@shows_help = true}>
        <Icon name={icons.circle_question_mark}/>
      </IconButton>
    </header>
    if current.is_building and current.made is some(made) {
      <Building made={made}/>
    } else if not visits.is_resuming {
      <Playing/>
    }
    if @shows_atlas { <Atlas on.close={@shows_atlas = false}/> }
    if @shows_help { <Help on.close={@shows_help = false}/> }
    <BadLink/>
    <dialog.ConfirmDialog/>
    <toasts.ToastList/>
    <tooltips.Tooltips/>
  </div>
}

view Playing() {
  live origin = if current.place is :built_in(number) {
    "Crater {number + 1} of {craters.size}"
  } else {
    "Your crater"
  }

  <main>
    <section class="intro">
      <small>"{@origin} · {par_label(play.game.crater)}"</small>
      <h2>{play.game.crater.name}</h2>
      <p>{play.game.crater.story}</p>
    </section>
    if current.made is not none {
      <div class="actions row">
        <button on.click={visits.toggle_building()}><Icon name={icons.hammer}/>"Build"</button>
        <ShareButton/>
      </div>
    }
    <section class="stage">
      <Board/>
      <ViewButtons/>
      <Controls/>
    </section>
    if play.game.outcome() != :playing and motion.playback is none {
      <Ending on.choose_crater={@shows_atlas = true}/>
    }
    <Panel/>
  </main>
}

view Building(made: Made) {
  <main class="workshop">
    <section class="intro">
      <small>
        "Workshop · {par_label(made.crater())}"
        if made.best is some(best) { " · Your best {best}" }
      </small>
      <NameField name={made.name}/>
    </section>
    <div class="actions row">
      <button
        class="primary"
        disabled={not current.faults.is_empty()}
        on.click={visits.toggle_building()}
      >
        <Icon name={icons.play}/>"Play"
      </button>
      <ShareButton/>
    </div>
    <section class="stage">
      <DrawingBoard/>
      <ViewButtons/>
      <WorkshopControls/>
      <ShiftButtons/>
    </section>
    <Settings/>
  </main>
}
