// The panel that forecasts the coming day.
import ../day { Day }
import ../fleet { Node }
import ../forecasting
import ../outlook { Forecast }
import ../selection
import ../session
import ./chart { Chart }

pub view ForecastPanel() {
  <section class="forecast" aria-label="Forecast">
    <header>
      <h2>"The coming day"</h2>
      <p role="status">
        if session.world.is_held() {
          "Waits until you let go"
        } else if forecasting.forecast is none {
          "Working it out…"
        }
      </p>
    </header>
    <dl class="figures">
      for measure in Measure.all { <Figure measure={measure}/> }
    </dl>
    <div class="chart">
      if forecasting.forecast is some(forecast) { <Chart forecast={forecast}/> }
    </div>
    <p class="extremes">
      <Extreme title="Fullest" node={forecasting.forecast?.day.fullest()}/>
      <Extreme title="Idlest" node={forecasting.forecast?.day.idlest()}/>
    </p>
  </section>
}

view Extreme(title: Str, node: Node?) {
  <span>
    if node is some(named) {
      <button class="plain" on.click={selection.select(named)}>
        "{title} "
        <u class="role-{fleet.role(named).name}">{fleet.name(named)}</u>
      </button>
    }
  </span>
}

// ## The three figures

table Measure | label: Str      | is_more_better: Bool {
  tiles       | "Tiles to land" | true
  trip        | "Average trip"  | false
  missed      | "Missed shots"  | false
}

// A figure as it's shown, so a trip is in tenths of a second.
fn Measure.read_from(self, day: Day) -> Int? {
  match self {
    :tiles => day.landed()
    :trip => day.trip_tenths()
    :missed => day.missed()
  }
}

fn Measure.digits(self, amount: Int) -> Text {
  if self == :trip { "{amount / 10}.{amount % 10}" } else { amount.with_commas() }
}

fn Measure.figure(self, day: Day) -> Text {
  amount = @read_from(day) else return "–"
  "{@digits(amount)}{if self == :trip { " s" } else { "" }}"
}

fn Measure.difference(self, forecast: Forecast) -> Int? {
  (try @read_from(forecast.day)) - (try @read_from(try forecast.unchanged))
}

view Figure(measure: Measure) {
  live difference = measure.difference(try forecasting.forecast)

  <div>
    <dt>{measure.label}</dt>
    <dd class="figure">
      {forecasting.forecast.map(forecast => measure.figure(forecast.day)) else ""}
    </dd>
    <dd class="difference">
      if @difference == 0 {
        "same"
      } else if @difference is some(amount) {
        verdict: Literal = if (amount > 0) == measure.is_more_better { "better" } else { "worse" }
        sign = if amount > 0 { "+" } else { "−" }
        <span class={verdict}>"{sign}{measure.digits(amount.abs())} {verdict}"</span>
      }
    </dd>
  </div>
}
