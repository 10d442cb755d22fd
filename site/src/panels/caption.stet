// The words under the panorama: how far on it is, and the story of the tile that's followed.
import browser
import ../album
import ../fleet
import ../following
import ../session
import ../story { Story }
import ../wording

// A route always shows its two ends.
const fewest_stops = 2

pub view Caption() {
  <div class="caption">
    <Progress/>
    if following.followed is some(told) { <Route told={told}/> }
  </div>
}

view Progress() {
  live number = session.world.album.sunset + 1
  live landed = session.world.album.landed_count()
  live duration = session.world.album.duration()
  live fastest = session.world.album.fastest

  <p class="progress">
    <strong>"Sunset {@number}"</strong>
    if @duration is some(beats) {
      <span class="number">"came down in {wording.seconds(beats)}"</span>
    } else {
      <span class="number">"{@landed} of {album.tiles_per_sunset} tiles"</span>
    }
    if @fastest is some(beats) { <span class="muted">"Best {wording.seconds(beats)}"</span> }
  </p>
}

// A route has two lines. Only the browser knows how wide words are, so the route is drawn with
// fewer stops until it fits, which is all done before anything is shown.
view Route(told: Story) {
  var lines: HTMLElement? = none
  var width = 0
  var kept = fewest_stops
  var shows_waits = true
  live name = tile_name(told, session.world.album.sunset)
  live stays = told.stays(session.network.now)
  live ending = outcome(told, session.network.now)

  fn watch(element: HTMLElement) {
    @lines = element
    ResizeObserver(_ => @width = element.client_width).observe(element)
  }

  fn fits_with(element: HTMLElement, stops: Int) -> Bool {
    @kept = stops
    await next_draw()
    element.scroll_height <= element.client_height
  }

  task fit {
    run while @lines is some(element)
    restart on @name, @stays, @ending, @width

    @shows_waits = true
    if await fits_with(element, @stays.size) { return }
    var most = fewest_stops, too_many = @stays.size
    while too_many - most > 1 {
      middle = (most + too_many) / 2
      if await fits_with(element, middle) { most = middle } else { too_many = middle }
    }

    // If even the fewest stops are too long, their waits have to go.
    @shows_waits = await fits_with(element, most)
  }

  <div class="route" on.mount={watch(element)}>
    <span>{@name}</span>
    <ol>
      for index, stop in story.abridged(@stays, @kept) key index {
        if stop is some(stay) {
          <li class="role-{fleet.role(stay.node).name}" class.current={stay.is_current}>
            {fleet.name(stay.node)}
            if stay.waiting_beats > 0 and @shows_waits {
              <small>" waits {wording.seconds(stay.waiting_beats)}"</small>
            }
          </li>
        } else {
          <li>"…"</li>
        }
      }
    </ol>
    <span class="outcome">{@ending}</span>
  </div>
}

fn tile_name(story: Story, sunset_on_show: Int) -> Text {
  name = "Tile {story.journey.tile % album.tiles_per_sunset + 1}"
  sunset = story.journey.cell.sunset
  if sunset == sunset_on_show { name } else { "{name} of sunset {sunset + 1}" }
}

fn outcome(story: Story, now: Int) -> Text {
  lands = story.lands else return "no route yet"
  if lands > now {
    "lands in {wording.seconds(lands - now)}"
  } else {
    "took {wording.seconds(lands - story.journey.taken)}"
  }
}
