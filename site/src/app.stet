// The page, which steps the world and draws it on each frame.
import browser
import gpu
import graphics
import ./picture/picture
import ./viewport { Viewport }
import ./world { World }

var screen: HTMLCanvasElement? = none
var has_gpu: Bool? = none

// A browser may take its GPU away, as after a long sleep, and then have none for a while.
task find_gpu {
  loop {
    @has_gpu = await gpu.start()
    if @has_gpu == true {
      await gpu.lost()
      @has_gpu = none
    }

    await sleep(2s)
  }
}

task play {
  run while @screen is some(canvas)

  var last_frame = await Window.next_frame()
  var world = World(:cloud, viewport_of(canvas).island_reach(), Random.below(1_000_000))
  loop {
    now = await Window.next_frame()

    // A hidden tab gets no frames, so the gap is limited.
    world.step(F32(min(now - last_frame, 100.0) / 1000.0), none)
    last_frame = now
    if @has_gpu == true {
      graphics.resize_to_display(canvas, most_pixels: 2_600_000)
      picture.draw(world, canvas, viewport_of(canvas).camera())
    }
  }
}

fn viewport_of(canvas: HTMLCanvasElement) -> Viewport {
  Viewport(F64(max(canvas.client_width, 1)), F64(max(canvas.client_height, 1)))
}

view Page() {
  <main>
    <canvas
      role="img"
      aria-label="A hedge maze that's growing on an island"
      on.mount={@screen = element}
    ></canvas>
    if @has_gpu == false {
      <p role="alert">"This page needs a browser that has WebGPU."</p>
    }
  </main>
}
