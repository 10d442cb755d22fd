// The page. It moves the world on by the time that has passed, and draws it on each frame.
import browser
import gpu
import graphics
import widgets/dialog
import widgets/toasts
import widgets/tooltips
import ./album
import ./commands
import ./draw/highlights { Highlights }
import ./draw/panorama { Painting }
import ./draw/planet
import ./draw/scene
import ./following
import ./hand
import ./panels/caption { Caption }
import ./panels/controls { Controls, Title }
import ./panels/forecast { ForecastPanel }
import ./panels/help { Help }
import ./panels/inspector { Inspector }
import ./playback
import ./selection
import ./session

// Nothing on the page starts again, unless there's nothing to lose or the person has agreed to it.
claim before session.restart(_) {
  hand.has_work_to_lose() returned false or dialog.confirm returned true
}

var sky_canvas: HTMLCanvasElement? = none
var ground_canvas: HTMLCanvasElement? = none
var has_gpu: Bool? = none

// A browser may take its GPU away, as after a long sleep, and then have none for a while.
task find_gpu {
  loop {
    @has_gpu = await gpu.start()
    if @has_gpu == true {
      await gpu.lost()
      @has_gpu = none
    }

    await sleep(2s)
  }
}

task play {
  run while @has_gpu == true and @sky_canvas is some(sky) and @ground_canvas is some(ground)

  map = planet.paint_map()
  var painting = Painting(session.world.album.sunset)
  var last_frame = await Window.next_frame()
  loop {
    now = await Window.next_frame()

    // A hidden tab gets no frames, so the gap is limited.
    playback.pass((now - last_frame).clamp(0.0, 250.0) / 1000.0)
    last_frame = now
    hand.keep_up()
    following.keep_up()
    sunset = session.world.album.sunset
    if painting.sunset != sunset { painting = Painting(sunset) }

    graphics.resize_to_display(sky)
    graphics.resize_to_display(ground)
    scene.draw(sky, session.world, highlights(), map)
    panorama.draw(ground, session.world, painting, following.followed?.journey.cell)
  }
}

fn highlights() -> Highlights {
  Highlights {
    selected: selection.selected,
    lit_ring: hand.lit_ring(),
    ghost: hand.ghost(),
    story: following.followed,
  }
}

fn pick_tile(event: PointerEvent) {
  side = event.width / F64(album.columns)
  following.pick((event.x / side).to_int_clamped(), (event.y / side).to_int_clamped())
}

view Page() {
  <main class="dark" on.keydown={commands.hear(event)}>
    <Title/>
    <canvas
      id="sky"
      role="img"
      aria-label="Satellites handing picture tiles to each other around a turning planet"
      style.cursor={hand.cursor}
      on.mount={@sky_canvas = element}
      on.pointerdown={hand.press(event)}
      // This comes after the press, so the hand knows what the finger is on.
      on.touchstart={if not hand.lets_page_scroll() { event.prevent_default() }}
      on.pointermove={hand.move(event)}
      on.pointerup={hand.lift(event)}
      on.pointercancel={hand.cancel(event)}
      on.pointerleave={hand.leave()}
    ></canvas>
    <footer class="ground">
      <canvas
        id="panorama"
        role="img"
        aria-label="A panorama of the sunset, made of the tiles that have landed"
        on.mount={@ground_canvas = element}
        on.pointerdown={pick_tile(event)}
      ></canvas>
      <Caption/>
    </footer>
    <ForecastPanel/>
    <Controls/>
    <Inspector/>
    if @has_gpu == false {
      <p class="alert no-gpu">"This page needs a browser that has WebGPU."</p>
    }
    if commands.shows_help { <Help/> }
    <dialog.ConfirmDialog/>
    <tooltips.Tooltips/>
    <toasts.ToastList/>
  </main>
}
