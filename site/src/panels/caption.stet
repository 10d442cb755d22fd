// The words under the panorama: how far on it is, and the story of the tile that's followed.
import ../album
import ../fleet
import ../following
import ../session
import ../story { Story }
import ../wording

pub view Caption() {
  <div class="caption">
    <Progress/>
    if following.followed is some(story) { <Route story={story}/> }
  </div>
}

view Progress() {
  live number = session.world.album.sunset + 1
  live landed = session.world.album.landed_count()
  live duration = session.world.album.duration()
  live fastest = session.world.album.fastest

  <p class="progress">
    <strong>"Sunset {@number}"</strong>
    if @duration is some(beats) {
      <span class="number">"came down in {wording.seconds(beats)}"</span>
    } else {
      <span class="number">"{@landed} of {album.tiles_per_sunset} tiles"</span>
    }
    if @fastest is some(beats) { <span class="muted">"Best {wording.seconds(beats)}"</span> }
  </p>
}

view Route(story: Story) {
  live now = session.network.now
  live name = tile_name(story, session.world.album.sunset)

  <div class="route">
    <span>{@name}</span>
    <ol>
      for index, stay in story.stays(@now) key index {
        <li class="role-{fleet.role(stay.node).name}" class.current={stay.is_current}>
          {fleet.name(stay.node)}
          if stay.wait > 0 { <small>" waits {wording.seconds(stay.wait)}"</small> }
        </li>
      }
    </ol>
    <span class="outcome">{outcome(story, @now)}</span>
  </div>
}

fn tile_name(story: Story, sunset_on_show: Int) -> Text {
  name = "Tile {story.tile % album.tiles_per_sunset + 1}"
  if story.cell.sunset == sunset_on_show {
    name
  } else {
    "{name} of sunset {story.cell.sunset + 1}"
  }
}

fn outcome(story: Story, now: Int) -> Text {
  lands = story.lands else return "no route yet"
  if lands > now {
    "lands in {wording.seconds(lands - now)}"
  } else {
    "took {wording.seconds(lands - story.taken)}"
  }
}
