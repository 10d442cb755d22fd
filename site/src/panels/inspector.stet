// The panel about the node that's selected, with its timetable.
import browser
import icons { Icon }
import ../day { Work }
import ../draw/loom
import ../fleet { Node }
import ../forecasting
import ../orbits { Orbit }
import ../schedule { Link, span }
import ../selection
import ../session
import ../wording

// On a phone it's last on the page, which would have to scroll back if it shrank. So it keeps the
// greatest height that it has had.
pub view Inspector() {
  var tallest = 0.0

  fn watch(element: HTMLElement) {
    ResizeObserver(_ => @tallest = max(@tallest, element.get_bounding_client_rect().height))
      .observe(element)
  }

  <section
    class="inspector"
    aria-label="Timetable"
    style.--tallest="{@tallest}px"
    on.mount={watch(element)}
  >
    if selection.selected is some(node) {
      <Heading node={node}/>
      <Prospect node={node}/>
      <Timetable node={node}/>
    } else {
      <p class="hint">"Tap a satellite or a station to see its timetable."</p>
    }
  </section>
}

view Heading(node: Node) {
  live orbit = session.network.sky.orbit(node)
  live is_retiring = session.network.sky.is_retiring(node)

  <header>
    <hgroup>
      <h2 class="role-{fleet.role(node).name}">{fleet.name(node)}</h2>
      if @is_retiring {
        <p>"Leaves once its tiles are handed on"</p>
      } else if @orbit is some(orbit) {
        <p>{describe(node, orbit)}</p>
      }
    </hgroup>
    if not fleet.is_station(node) {
      <button
        class="icon ghost"
        aria-label="Reverse its orbit"
        data-tip="Reverse its orbit"
        on.click={selection.reverse_orbit()}
      >
        <Icon name={icons.arrow_left_right}/>
      </button>
    }
    <button
      class="icon ghost"
      aria-label="Retire"
      data-tip="Retire"
      disabled={@is_retiring}
      on.click={selection.retire()}
    >
      <Icon name={icons.trash_2}/>
    </button>
  </header>
}

fn describe(node: Node, orbit: Orbit) -> Text {
  lap = wording.seconds(orbits.turn / (orbit.speed.abs() * orbits.moments_per_beat))
  height = (orbit.radius - orbits.planet_radius).with_commas()
  match fleet.role(node) {
    :camera => "Camera, {height} km up, {lap} a lap"
    :relay => "Relay, {height} km up, {lap} a lap"
    :station => "Ground station, {lap} a day"
  }
}

view Prospect(node: Node) {
  <p class="prospect">
    if forecasting.forecast is some(forecast) {
      "In the coming day it will {doings(node, forecast.day.work[node])}."
    } else {
      "Its forecast isn't ready yet."
    }
  </p>
}

fn doings(node: Node, work: Work) -> Text {
  handing = "hand on {work.handed_on.with_noun("tile", "tiles")}"
  filling = if work.full_beats == 0 {
    "never be full"
  } else {
    "be full for {wording.seconds(work.full_beats)}"
  }

  match fleet.role(node) {
    :camera => "{handing}, {filling} and miss {work.missed.with_noun("shot", "shots")}"
    :relay => "{handing} and {filling}"
    :station => "receive {work.received.with_noun("tile", "tiles")}"
  }
}

view Timetable(node: Node) {
  live links = schedule.links(session.network, node)

  <div class="axis">
    <span>"Contacts"</span><span>"now"</span><span>"in {wording.seconds(span)}"</span>
  </div>
  <div class="contacts">
    <div class="tracks">
      for link in @links { <Track link={link}/> }
    </div>
    <p class="hint">"A bar is a contact, and each color on it is a tile that's booked."</p>
  </div>
  if not fleet.is_station(node) { <Memory node={node}/> }
}

view Track(link: Link) {
  live name = fleet.name(link.partner)

  <div class="track" class.idle={link.windows.is_empty()}>
    <button
      class="plain role-{fleet.role(link.partner).name}"
      on.click={selection.select(link.partner)}
    >
      {@name}
    </button>
    <svg
      viewBox="0 0 {span} 1"
      preserveAspectRatio="none"
      role="img"
      aria-label="{@name}: {summary(link)}"
    >
      for index, window in link.windows key index {
        <rect class="contact" x={window.from} width={window.until - window.from} height="1"/>
      }
      for booking in link.bookings { <Booked beat={booking.beat} tile={booking.tile}/> }
    </svg>
  </div>
}

view Booked(beat: Int, tile: Size) {
  color = loom.color_of(tile).to_srgb() * 255

  <rect class="booked" x={beat} width="0.9" height="1" fill="rgb({color.r} {color.g} {color.b})"/>
}

fn summary(link: Link) -> Text {
  next = link.windows.first() else return "no contact soon"
  when = if next.from == 0 { "open now" } else { "opens in {wording.seconds(next.from)}" }
  "{when}, {link.bookings.size.with_noun("tile", "tiles")} booked"
}

view Memory(node: Node) {
  live loads = schedule.loads(session.network, node)
  live size = fleet.memory(node)

  <div class="track memory">
    <span>"Memory" <b>"{@loads[0]} of {@size}"</b></span>
    <svg
      viewBox="0 0 {span} {@size}"
      preserveAspectRatio="none"
      role="img"
      aria-label="Memory that's booked"
    >
      for beat, load in @loads key beat {
        if load > 0 {
          <rect x={beat} y={@size - load} width="1.05" height={load}/>
        }
      }
    </svg>
  </div>
}
