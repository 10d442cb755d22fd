// Which forecast is due, and what it's compared with. Working one out takes a while, so each has a
// number, and one that's overtaken is thrown away when it comes.
import ./day { Day, day_beats }
import ./orbits { Beat, moments_per_beat }
import ./specs { only_retires }
import ./world { World }

// After a change, `unchanged` is what the same beats would have brought without it.
pub data Forecast { day: Day, unchanged: Day? }

fn Forecast.starts_from(self, world: World) -> Bool {
  @day.sky == world.network.sky
    and @day.eve == world.network.now
    and (@unchanged?.eve else @day.eve) == @day.eve
}

// `start` is the world that the forecast is made from. `unchanged` is the world as it was before
// the last change or undo, if that's what called for the forecast.
pub type Outlook {
  pub readonly number: Size = 0,
  pub readonly start: World,
  pub readonly unchanged: World? = none,
  pub readonly forecast: Forecast? = none,
  pub readonly is_changing: Bool = false,
}
  claim if @is_changing { @forecast is none and @unchanged is not none }
  claim if @forecast is some(shown) { shown.starts_from(@start) }
  // Whatever makes another forecast due takes the last one off show, and gives out a new number.
  claim every method {
    if @number == old @number {
      identical(@start, old @start) and @is_changing == old @is_changing
    } else {
      @number > old @number and @forecast is none
    }
  }

pub fn Outlook.new(world: World) -> Outlook { Outlook { start: world } }

// The beat whose start ends the forecast's day.
pub fn Outlook.last_beat(self) -> Int { @start.network.now + day_beats }

// Unless a change is under way, the world is still in the forecast's day, and has the forecast's
// sky but for satellites that have retired.
pub spec fn Outlook.is_current(self, world: World) -> Bool {
  @is_changing
    or (only_retires(@start.network.sky, world.network.sky)
      and moment_of(world) < @last_beat() * moments_per_beat)
}

spec fn moment_of(world: World) -> Int { world.network.now * moments_per_beat + world.part }

// Calls for a forecast that has no differences, on starting again or at a day's end.
pub fn Outlook.renew(edit self, world: World) {
  claim identical(@start, world) and @unchanged is none and @forecast is none and not @is_changing

  self = Outlook { number: @number + 1, start: world }
}

// Moves the world on. The next forecast is called for just as a day ends, wherever in these moments
// that falls, unless a change is under way.
pub fn Outlook.pass(edit self, edit world: World, moments: Size) {
  spec ends_day =
    not old @is_changing and moment_of(old world) + moments >= old @last_beat() * moments_per_beat
  claim if ends_day { @forecast is none and @unchanged is none } else { identical(self, old self) }
  claim if (old self).is_current(old world) { @is_current(world) }
  claim moment_of(world) == moment_of(old world) + moments

  until = world.moment() + moments
  while not @is_changing and @last_beat() * moments_per_beat <= until {
    world.pass(@last_beat() * moments_per_beat - world.moment())
    @renew(world)
  }

  world.pass(until - world.moment())
}

// `world` is as the change found it. A sequel is part of the change before it.
pub fn Outlook.begin_change(edit self, world: World, is_sequel: Bool) {
  require not @is_changing
  proved require not is_sequel or @unchanged is not none
  claim @is_changing and identical(@unchanged, if is_sequel { old @unchanged } else { some(world) })

  if not is_sequel { @unchanged = world }
  @number += 1
  @forecast = none
  @is_changing = true
}

// `world` is as the change left it.
pub fn Outlook.end_change(edit self, world: World) {
  require @is_changing
  claim identical(@start, world) and identical(@unchanged, old @unchanged) and not @is_changing

  @number += 1
  @start = world
  @is_changing = false
}

// An undo is compared with not undoing.
pub fn Outlook.note_undo(edit self, before: World, after: World) {
  require not @is_changing
  claim identical(@start, after) and identical(@unchanged, some(before)) and @forecast is none

  self = Outlook { number: @number + 1, start: after, unchanged: before }
}

// Puts a forecast on show, unless another has been called for since it was.
pub fn Outlook.accept(edit self, number: Size, forecast: Forecast) {
  require number != @number or forecast.starts_from(@start)
  claim if number == old @number and not @is_changing {
    identical(self, Outlook { ..old self, forecast })
  } else {
    identical(self, old self)
  }

  if number == @number and not @is_changing { @forecast = forecast }
}

// Whether the unchanged world is a day or more behind the one that it will be compared with.
pub fn Outlook.is_lagging(self, now: Beat) -> Bool {
  unchanged = @unchanged else return false
  unchanged.network.now + day_beats <= if @is_changing { now } else { @start.network.now }
}

// Takes the unchanged world as it is later on, unless another has taken its place meanwhile.
pub fn Outlook.catch_up(edit self, from: World, later: World) {
  if @unchanged == from { @unchanged = later }
}

// The world as it will be in a later beat, if it's left alone.
pub fn left_until(take world: World, beat: Beat) -> World {
  require beat >= world.network.now

  world.pass((beat - world.network.now) * moments_per_beat)
  world
}
