// The canvas, and the loop that steps the world and draws it there.
import browser
import gpu
import graphics
import ./scene/scene { Scene }
import ./world { World }

// A hidden tab gets no frames, and a slow one gets few, so the gap between two is limited.
const longest_frame_seconds = 0.1

var has_gpu: Bool? = none
var screen: HTMLCanvasElement? = none

// A browser may take its GPU away, as after a long sleep, and then have none for a while.
task find_gpu {
  loop {
    @has_gpu = await gpu.start()
    if @has_gpu == true {
      await gpu.lost()
      @has_gpu = none
    }

    await sleep(2s)
  }
}

task play {
  run while @screen is some(canvas)

  var world = World()
  loop {
    var last_frame = await Window.next_frame()
    if @has_gpu != true { continue }
    var scene = Scene(world)
    loop {
      now = await Window.next_frame()
      if @has_gpu != true { break }
      seconds = F32(min((now - last_frame) / 1000.0, longest_frame_seconds))
      last_frame = now
      graphics.resize_to_display(canvas, most_pixels: 2_600_000)
      world.step(seconds)
      scene.follow(world)
      scene.draw(world, canvas)
    }
  }
}

pub view Stage() {
  <canvas
    role="img"
    aria-label="A sandy coast, seen from above."
    on.mount={@screen = element}
  ></canvas>
  if @has_gpu == false { <p role="alert">"This page needs WebGPU."</p> }
}
