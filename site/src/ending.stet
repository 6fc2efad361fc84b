// The card that shows when a game is won or lost.
import ./craters { craters }
import ./current
import ./play
import ./progress
import ./visits
import ./words { epilogue }

pub view Ending(on.choose_crater) {
  live is_won = play.game.outcome() == :won

  <div class="ending" class.won={@is_won}>
    <div>
      <h2>
        if not @is_won {
          "Not this time"
        } else if current.place is :built_in(_) and progress.solved_count == craters.size {
          "Every crater is solved"
        } else {
          "Safe harbor"
        }
      </h2>
      <p>{epilogue(play.game)}</p>
    </div>
    if not @is_won {
      <button class="primary" autofocus on.click={play.start_over()}>"Try again"</button>
    } else if current.place is :built_in(number) and number + 1 < craters.size {
      <button class="primary" autofocus on.click={visits.visit(:built_in(number + 1))}>
        "Next crater"
      </button>
    } else {
      <button class="primary" autofocus on.click={on.choose_crater()}>"See all the craters"</button>
    }
  </div>
}
