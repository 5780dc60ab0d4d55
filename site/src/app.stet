// The page: it finds a GPU, asks for frames, and passes on what the viewer does.
import browser
import gpu
import extra/gestures
import widgets/dialog
import widgets/tooltips
import ./card { Card }
import ./controls
import ./notices { Notices }
import ./play
import ./tally { Tally }

var screen: HTMLCanvasElement? = none
var has_gpu: Bool? = none

// A browser may take its GPU away, as after a long sleep, and then have none for a while.
task find_gpu {
  loop {
    @has_gpu = await gpu.start()
    if @has_gpu == true {
      await gpu.lost()
      @has_gpu = none
    }

    await sleep(2s)
  }
}

task animate {
  run while @has_gpu == true and @screen is some(canvas)

  var last_frame = await Window.next_frame()
  loop {
    now = await Window.next_frame()

    // A hidden tab gets no frames, so the gap is limited.
    play.show_frame(canvas, min(now - last_frame, 250.0) / 1000.0)
    last_frame = now
  }
}

view Page() {
  <main
    class="dark"
    on.mount={controls.keep_key_times()}
    on.keydown={if @has_gpu != false { controls.press_key(event) }}
  >
    <canvas
      role="img"
      aria-label="A hill cut open to show a burrow, where badgers haul straw through narrow tunnels."
      class.has-tool={play.tool != :hand}
      inert={@has_gpu != true}
      on.mount={@screen = element}
      on.pointerdown={play.press(event)}
      on.pointermove={play.move(event)}
      on.pointerup={play.lift(event)}
      on.pointercancel={play.cancel(event)}
      on.pointerleave={play.leave()}
      on.contextmenu={event.prevent_default()}
      on.wheel.prevent={play.move_camera(gestures.wheel(event, always_zooms: true))}
    ></canvas>
    if @has_gpu == false {
      <p class="notice panel">"This page needs WebGPU."</p>
    } else {
      <div class="top">
        <Tally/>
        <Notices/>
      </div>
      <Card/>
      <controls.Toolbar/>
    }
    <dialog.ConfirmDialog/>
    <tooltips.Tooltips/>
  </main>
}
