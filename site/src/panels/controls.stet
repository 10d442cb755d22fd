// The panel that has the title, the tally and the controls for the whole sky.
import icons { Icon }
import ../advice
import ../commands
import ../constellations { Constellation }
import ../fleet { Role }
import ../hand
import ../playback { Pace }
import ../session
import ../starting

live current_advice = advice.for_network(session.network)

pub view Title() {
  <header class="title">
    <h1>"Handed Across the Sky"</h1>
    <p class="tagline">
      "Cameras photograph the sunset, and hand it down to the ground one tile at a time."
    </p>
    <Tally/>
    <p class="advice" role="status">{@current_advice else ""}</p>
  </header>
}

view Tally() {
  live aloft = session.world.network.tiles.size
  live crossing = session.world.hops().size
  live landed = session.world.network.landed

  <dl class="tally">
    <div><dt>"On a beam"</dt><dd>{@crossing}</dd></div>
    <div><dt>"Waiting"</dt><dd>{@aloft - @crossing}</dd></div>
    <div><dt>"Landed"</dt><dd>{@landed.with_commas()}</dd></div>
  </dl>
}

pub view Controls() {
  <section class="controls" aria-label="Controls">
    <p class="hint" class.under-advice={@current_advice is not none}>
      <b>"Drag"</b>
      " a satellite, an orbit or a station."
      <br/>
      <b>"Tap"</b>
      " the planet to build a station, or the sky to launch:"
    </p>
    <div class="building">
      <div class="segmented" role="group" aria-label="What a tap launches">
        <Launcher role={:relay} label="A relay"/>
        <Launcher role={:camera} label="A camera"/>
      </div>
      <button class="undo" disabled={not hand.can_undo} on.click={hand.undo()}>
        <Icon name={icons.undo_2}/>
        "Undo"
      </button>
    </div>
    <p class="hint">"Start again from"</p>
    <div class="segmented" role="group" aria-label="Start again from">
      for constellation in Constellation.all {
        <button
          aria-pressed={session.constellation == constellation}
          data-tip={constellation.description}
          on.click={starting.start_again(constellation)}
        >
          {constellation.label}
        </button>
      }
    </div>
    <Playback/>
  </section>
}

view Launcher(role: Role, label: Str) {
  <button aria-pressed={hand.launching == role} on.click={hand.choose(role)}>{label}</button>
}

view Playback() {
  live label = if playback.is_paused { "Play" } else { "Pause" }

  <div class="playback">
    <button class="icon" aria-label={@label} data-tip={@label} on.click={playback.toggle_pause()}>
      <Icon name={if playback.is_paused { icons.play } else { icons.pause }}/>
    </button>
    <div class="segmented" role="group" aria-label="Pace">
      for pace in Pace.all {
        <button aria-pressed={playback.pace == pace} on.click={playback.set_pace(pace)}>
          {pace.label}
        </button>
      }
    </div>
    <button
      class="icon"
      aria-label="How it works"
      data-tip="How it works"
      on.click={commands.show_help(true)}
    >
      <Icon name={icons.info}/>
    </button>
  </div>
}
