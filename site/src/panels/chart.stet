// The forecast's chart of landings. After a change, the unchanged world's bars stand behind.
import ../day { bar_beats, bar_count, day_beats }
import ../orbits { beat_milliseconds }
import ../outlook { Forecast }
import ../session

const bar_seconds = bar_beats * beat_milliseconds / 1000

pub view Chart(forecast: Forecast) {
  var picked: Int? = none
  live tallest = max(forecast.day.bars.max() else 0, forecast.unchanged?.bars.max() else 0)
  live elapsed = session.network.now - forecast.day.eve

  <div class="bars" role="group" aria-label="Landings through the day">
    for bar in 0..bar_count {
      // A finger leaves a bar as it's lifted, and its click comes after that.
      <button
        class="plain"
        class.picked={@picked == bar}
        aria-label={describe(forecast, bar)}
        aria-current={if @elapsed / bar_beats == bar { some("time") } else { none }}
        on.pointerenter={@picked = bar}
        on.pointerleave={@picked = none}
        on.focus={@picked = bar}
        on.blur={@picked = none}
        on.click={@picked = bar}
      >
        if forecast.unchanged is some(unchanged) {
          <span class="unchanged" style.height="{percent(unchanged.bars[bar], @tallest)}%"></span>
        }
        <span class="coming" style.height="{percent(forecast.day.bars[bar], @tallest)}%"></span>
      </button>
    }
    <span class="present" style.left="{percent(@elapsed, day_beats)}%"></span>
  </div>
  <p class="reading">
    if @picked is some(bar) {
      {describe(forecast, bar)}
    } else if forecast.unchanged is none {
      "Landings per {bar_seconds} s. The line is now."
    } else {
      "Landings per {bar_seconds} s. Faint: if unchanged."
    }
  </p>
}

fn percent(part: Int, whole: Int) -> F64 {
  if whole == 0 { 0.0 } else { F64(part) * 100.0 / F64(whole) }
}

fn describe(forecast: Forecast, bar: Int) -> Text {
  tiles = forecast.day.bars[bar].with_noun("tile", "tiles")
  words = "{bar * bar_seconds}–{(bar + 1) * bar_seconds} s: {tiles}"
  unchanged = forecast.unchanged else return words
  "{words}, {unchanged.bars[bar]} without the change"
}
