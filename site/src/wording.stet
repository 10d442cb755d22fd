// How the page says things.
import ./world { beat_seconds }

// A number of beats, as the time that they take at the steady pace.
pub fn seconds(beats: Int) -> Text {
  time = F64(beats) * beat_seconds
  "{time.to_fixed(if time < 10.0 { 1 } else { 0 })} s"
}

expect [1, 24, 25, 76].map(seconds) == ["0.4 s", "9.6 s", "10 s", "30 s"]
