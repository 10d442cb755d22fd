// The pace at which real time moves the world on.
import ./orbits { moments_per_beat }
import ./session
import ./world { beat_seconds }

pub table Pace | label: Str | factor: F64 {
  slow         | "Slow"     | 0.25
  steady       | "Steady"   | 1.0
  fast         | "Fast"     | 3.0
}

pub var pace = Pace.steady
pub var is_paused = false

// A frame is seldom a whole number of moments, so what rounding leaves is carried to the next.
var moments_owed = 0.0

pub fn pass(seconds: F64) {
  if @is_paused { return }
  beats = seconds * @pace.factor / beat_seconds
  due = @moments_owed + beats * F64(moments_per_beat)
  moments = (due + 0.5).floor()  // `round` would take -0.5 to -1.
  @moments_owed = due - moments
  session.pass(moments.to_int_clamped())
}

pub fn toggle_pause() { @is_paused = not @is_paused }

pub fn set_pace(pace: Pace) { @pace = pace }

pub fn next_pace() { @pace = Pace.all[(Int(@pace) + 1) % Pace.all.size] }
