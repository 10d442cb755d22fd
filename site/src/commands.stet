// What the keyboard can do.
import widgets/shortcuts { Command }
import ./following
import ./hand
import ./orbits { degree }
import ./playback
import ./selection

pub type Order =
  | pause
  | pace
  | next
  | raise
  | lower
  | back
  | on
  | reverse_orbit
  | retire
  | launch
  | build
  | undo
  | next_tile
  | previous_tile
  | help

pub const all: List<Command<Order>> = [
  Command { id: :pause, label: "Pause or play", keys: "p" },
  Command { id: :pace, label: "Change the pace", keys: "f" },
  Command { id: :next, label: "Select the next satellite or station", keys: "n" },
  Command { id: :raise, label: "Raise it", keys: "up" },
  Command { id: :lower, label: "Lower it", keys: "down" },
  Command { id: :back, label: "Move it counterclockwise", keys: "left" },
  Command { id: :on, label: "Move it clockwise", keys: "right" },
  Command { id: :reverse_orbit, label: "Reverse its orbit", keys: "r" },
  Command { id: :retire, label: "Retire it", keys: "delete" },
  Command { id: :launch, label: "Launch a satellite", keys: "l" },
  Command { id: :build, label: "Build a station", keys: "b" },
  Command { id: :undo, label: "Undo a change", keys: "mod+z" },
  Command { id: :next_tile, label: "Follow the next tile", keys: "t" },
  Command { id: :previous_tile, label: "Follow the previous tile", keys: "shift+t" },
  Command { id: :help, label: "Show how it works", keys: "?" },
]

// A step is long enough to take a satellite off its ring.
const height_step = 400
const angle_step = 5 * degree

// Things that are added by a key appear here, and the arrows take them elsewhere.
const launch_radius = 12_200

pub var shows_help = false
var listener = shortcuts.Listener()

pub fn show_help(is_shown: Bool) { @shows_help = is_shown }

pub fn hear(event: KeyEvent) {
  order = @listener.press(event, all) else return
  match order {
    :pause => playback.toggle_pause()
    :pace => playback.next_pace()
    :next => selection.select_next()
    :raise => selection.nudge(height_step, 0)
    :lower => selection.nudge(-height_step, 0)
    :back => selection.nudge(0, -angle_step)
    :on => selection.nudge(0, angle_step)
    :reverse_orbit => selection.reverse_orbit()
    :retire => selection.retire()
    :launch => hand.add(hand.launching, launch_radius, 0)
    :build => hand.add(:station, orbits.planet_radius, 0)
    // There's no redo, so a key that's held a little too long mustn't take everything back.
    :undo => if not event.repeat { hand.undo() }
    :next_tile => following.step(1)
    :previous_tile => following.step(-1)
    :help => @shows_help = true
  }
}
