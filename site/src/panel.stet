// The forecast, the gauges and the count of the water. During a preview they show what's coming.
import icons { Icon }
import ./boats { leeway }
import ./play
import ./readings { boat_report, shore, shore_reading, village_report }
import ./words { meters }

live shown = play.session.preview?.game else play.game

pub view Panel() {
  <div class="panel" class.previewing={play.session.preview is not none}>
    <Forecast/>
    <section>
      <h3>
        if play.session.preview is none { "The shores now" } else { "The shores after this move" }
      </h3>
      <ul class="shores">
        for boat in 0..@shown.boats.size { <Gauge boat={boat}/> }
        if not @shown.crater.village.is_empty() {
          <li class="village" class.bad={@shown.outcome() == :flooded}>
            <strong><Icon name={icons.house}/>"Village"</strong>
            <span>{village_report(@shown)}</span>
          </li>
        }
      </ul>
    </section>
    <Ledger/>
  </div>
}

view Forecast() {
  live turn = play.game.moves.size

  <section>
    <h3>"Forecast, in cm of rain"</h3>
    <ol class="forecast" class.long={play.game.crater.forecast.size > 7}>
      for day, rain in play.game.crater.forecast key day {
        <li
          class.past={day < @turn}
          aria-current={
            if day == @turn and play.game.outcome() == :playing { "step" } else { "false" }
          }
        >
          <Icon name={if rain < 10 { icons.cloud_drizzle } else { icons.cloud_rain }}/>
          "{rain}"
        </li>
      }
    </ol>
  </section>
}

view Gauge(boat: Int) {
  voyage = @shown.crater.voyages.get(boat) else return
  excess = (shore(@shown, boat) else 0) - voyage.mark

  <li class="boat-{voyage.boat.name}">
    <strong><Icon name={icons.sailboat}/>{voyage.boat.label}</strong>
    <span class="reading">{shore_reading(@shown, boat)}</span>
    // The gauge reaches a meter each way from the mark, so a centimeter is half a percent.
    <div class="gauge" aria-hidden="true">
      <div class="level" style.width="{50.0 + F64(excess.clamp(-100, 100)) / 2.0}%"></div>
      <div class="mark" style.width="{leeway}%"></div>
    </div>
    <small class="report" class.good={@shown.is_home(boat)}>{boat_report(@shown, boat)}</small>
    <small class="wanted">"mark {meters(voyage.mark)}"</small>
  </li>
}

view Ledger() {
  <section>
    <h3>"Every barrel of water"</h3>
    <dl class="ledger">
      <div><dt>"Fallen"</dt><dd>{@shown.fallen.with_commas()}</dd></div>
      <div><dt>"In the lakes"</dt><dd>{@shown.water.barrels().with_commas()}</dd></div>
      <div><dt>"Over the rim"</dt><dd>{@shown.lost.with_commas()}</dd></div>
    </dl>
  </section>
}
