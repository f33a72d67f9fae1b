// The walls and barriers on the screen, with the spray around them.
import gpu { Buffer }
import graphics { RenderPass }
import shading { Quad, srgb }
import ../rules/works { Work }
import ../tools { Gesture }
import ../world { World }
import ./chart { Chart }
import ./paint { Sky }
import ./rocks { Outline, Rock }
import ./sea

const doomed = srgb(0xff4530)

// `started` has the time at which each work was first seen, so that only a new one is animated.
pub type Defenses { works: List<Work> = [], started: List<F32> = [], rocks: Buffer<Rock> }

pub fn Defenses.new() -> Defenses { Defenses { rocks: Buffer.of(List<Rock>()) } }

pub fn Defenses.follow(edit self, works: [Work], time: F32) {
  if works == @works { return }
  @started = works.map(work => @works.find(work).map(k => @started[k]) else time)
  @works = works

  var all = List<Rock>()
  for k, work in works { all.append(rocks.rocks_of(work, @started[k])) }
  @rocks = Buffer.of(all)
}

pub fn Defenses.draw(self, edit pass: RenderPass, chart: Chart, sky: Sky) {
  pass.draw_quads(
    Buffer.of(@works),
    :alpha,
    work => Quad.stroke(work.from, work.to, 4),
    (pixel, work) => sea.spray(
      work.distance_to(pixel.position_2d()),
      chart.read(pixel.position_2d()),
      sky,
    ),
  )
  pass.draw_quads(
    @rocks,
    :alpha,
    rock => rock.quad(),
    (pixel, rock) => rock.color_at(pixel.position_2d(), sky),
  )
}

// Shows what the tool would build or remove if it were used here, or else just where it is.
pub fn draw_preview(edit pass: RenderPass, gesture: Gesture, world: World, sky: Sky) {
  pass.draw_quads(
    Buffer.of([outline_of(gesture, world)]),
    :alpha,
    outline => outline.quad(),
    (pixel, outline) => outline.color_at(pixel.position_2d(), sky),
  )
}

fn outline_of(gesture: Gesture, world: World) -> Outline {
  if gesture.proposal(world.snapshot) is some(planned) {
    Outline { from: planned.from, to: planned.to, color: shading.white }
  } else if gesture.tool == :remove and world.work_near(gesture.to) is some(standing) {
    Outline { from: standing.from, to: standing.to, color: doomed }
  } else {
    Outline { from: gesture.from, to: gesture.to, color: shading.white }
  }
}
