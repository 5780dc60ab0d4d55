// The page: it draws the world on each frame.
import browser
import gpu
import graphics
import ./world { World }

const first_seed = 2

var screen: HTMLCanvasElement? = none
var has_gpu: Bool? = none

// The world keeps nothing on the GPU, so it outlasts the loss of one.
var world = World(first_seed)

// A browser may take its GPU away, as after a long sleep, and then have none for a while.
task find_gpu {
  loop {
    @has_gpu = await gpu.start()
    if @has_gpu == true {
      await gpu.lost()
      @has_gpu = none
    }

    await sleep(2s)
  }
}

task play {
  run while @has_gpu == true and @screen is some(canvas)

  loop {
    _ = await Window.next_frame()
    graphics.resize_to_display(canvas)
    @world.camera.resize(F64(canvas.client_width), F64(canvas.client_height))
    @world.draw(canvas)
  }
}

view Page() {
  <main>
    <canvas
      role="img"
      aria-label="A hill cut open to show a burrow, where badgers haul straw through narrow tunnels."
      on.mount={@screen = element}
    ></canvas>
    if @has_gpu == false { <p>"This page needs WebGPU."</p> }
  </main>
}
