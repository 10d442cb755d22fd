// The panel that forecasts the coming day.
import ../day { Day }
import ../session

pub view ForecastPanel() {
  live is_dragging = session.world.is_held

  <section class="forecast" aria-label="Forecast">
    <header>
      <h2>"The coming day"</h2>
      <p role="status">
        if @is_dragging {
          "Waits until you let go"
        } else if session.forecast is none {
          "Working it out…"
        }
      </p>
    </header>
    <dl class="figures">
      for measure in Measure.all { <Figure measure={measure}/> }
    </dl>
  </section>
}

table Measure | label: Str {
  tiles       | "Tiles to land"
  trip        | "Average trip"
  missed      | "Missed shots"
}

// A figure as it's shown, so a trip is in tenths of a second.
fn Measure.read_from(self, day: Day) -> Int? {
  match self {
    :tiles => day.landed()
    :trip => day.trip_tenths()
    :missed => day.missed()
  }
}

fn Measure.written(self, amount: Int) -> Text {
  if self == :trip { "{amount / 10}.{amount % 10} s" } else { amount.with_commas() }
}

view Figure(measure: Measure) {
  <div>
    <dt>{measure.label}</dt>
    <dd class="figure">
      if session.forecast is some(forecast) {
        {measure.read_from(forecast.day).map(amount => measure.written(amount)) else "–"}
      }
    </dd>
  </div>
}
