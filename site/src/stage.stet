// The canvas, and the loop that steps the world and draws it there.
import browser
import gpu
import graphics
import shading { Vec2, vec2 }
import ./asking
import ./controls
import ./notices
import ./report { Report }
import ./scene/framing { Framing }
import ./scene/scene { Scene }
import ./world { World }

// A hidden tab gets no frames, and a slow one gets few, so the gap between two is limited.
const longest_frame_seconds = 0.1

// Figures that changed at every frame couldn't be read.
const seconds_between_reports = 0.25

pub var figures = Report {}
pub live cards = asking.stand_in?.cards else @figures.towns
pub var map_framing = Framing(16, 10)
pub var can_undo = false

var next_report: F32 = 0
var has_gpu: Bool? = none
var screen: HTMLCanvasElement? = none

// A browser may take its GPU away, as after a long sleep, and then have none for a while.
task find_gpu {
  loop {
    @has_gpu = await gpu.start()
    if @has_gpu == true {
      await gpu.lost()
      @has_gpu = none
    }

    await sleep(2s)
  }
}

task play {
  run while @screen is some(canvas)

  // The opening takes a moment to work out, which is only worth it if it can be shown.
  await wait_for_gpu()
  var world = World.opening()
  loop {
    var scene = Scene(world)
    var last_frame = await Window.next_frame()
    loop {
      now = await Window.next_frame()
      if @has_gpu != true or controls.next_story is not none { break }
      seconds = F32(min((now - last_frame) / 1000.0, longest_frame_seconds))
      last_frame = now
      fit_window(canvas)
      advance(edit world, seconds)
      scene.follow(world, asking.stand_in, seconds)
      scene.draw(world, controls.gesture, controls.shows_ghost, canvas)
    }

    if controls.take_story() is some(story) { world = World.from_story(story) }
    @next_report = 0
    await wait_for_gpu()
  }
}

fn wait_for_gpu() {
  while @has_gpu != true { _ = await Window.next_frame() }
}

fn fit_window(canvas: HTMLCanvasElement) {
  graphics.resize_to_display(canvas, most_pixels: 2_600_000)
  fitted = Framing(F32(canvas.width), F32(canvas.height))
  if fitted != @map_framing { @map_framing = fitted }
}

fn advance(edit world: World, seconds: F32) {
  for order in controls.take_orders() { world.obey(order) }
  if asking.is_open {
    // The cards are brought up to date, so that they agree with the table.
    if asking.current is none {
      asking.begin(world)
      @next_report = 0
    }

    world.mark_time(seconds, controls.pace)
  } else {
    world.step(seconds, controls.pace)
  }

  if world.take_notices().last() is some(notice) { notices.show(notice) }
  @can_undo = world.can_undo()
  @next_report -= seconds
  if @next_report <= 0 {
    (@figures, @next_report) = (world.report(), seconds_between_reports)
  }
}

fn place_of(event: PointerEvent) -> Vec2 {
  size = vec2(F32(max(event.width, 1.0)), F32(max(event.height, 1.0)))
  Framing(size.x, size.y).place_at(vec2(F32(event.x), F32(event.y)) / size)
}

fn steer(event: KeyEvent) {
  on_screen = match event.key {
    "ArrowLeft" => vec2(-1, 0)
    "ArrowRight" => vec2(1, 0)
    "ArrowUp" => vec2(0, -1)
    "ArrowDown" => vec2(0, 1)
    else => return
  }

  event.prevent_default()
  on_map = @map_framing.upright(on_screen) - @map_framing.upright(Vec2.zero())
  controls.nudge(on_map * 3, event.shift)
}

pub view Stage() {
  <canvas
    role="img"
    aria-label="A sandy coast, seen from above. The arrow keys move your tool, or drag it with Shift, and Enter uses it."
    tabindex="0"
    on.keydown={
      if event.key == "Enter" and not event.repeat { controls.use_tool() } else { steer(event) }
    }
    on.mount={@screen = element}
    on.pointerdown={if event.button == 0 { controls.press_at(event.id, place_of(event)) }}
    on.pointermove={controls.point_at(event.id, place_of(event))}
    on.pointerup={controls.release(event.id)}
    on.pointercancel={controls.leave(event.id)}
    on.pointerleave={controls.leave(event.id)}
  ></canvas>
  if @has_gpu == false {
    <p class="panel no-gpu" role="alert">"This page needs WebGPU."</p>
  }
}
