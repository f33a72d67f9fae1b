// Draws the world from the ground up. Everything that's kept on the GPU is in a Scene.
import browser
import graphics { Frame, RenderPass }
import shading
import ../engine { Snapshot }
import ../inquiry { StandIn }
import ../rules/suspects { Mark }
import ../tools { Gesture }
import ../world { World }
import ./air
import ./chart { Chart }
import ./defenses { Defenses }
import ./framing { Framing }
import ./ghost
import ./land
import ./marks
import ./paint { Sky }
import ./scenery { Scenery }
import ./sea
import ./specks { Specks }
import ./survey { Survey }

// `stand_in_row` says which of an inquiry's reruns the survey has in place of the ghost, if any.
pub type Scene {
  survey: Survey,
  chart: Chart,
  defenses: Defenses,
  scenery: Scenery,
  specks: Specks,
  surveyed_day: Int,
  snapshot_count: Int = 0,
  stand_in_row: Size? = none,
  marked: List<Mark> = [],
}

pub fn Scene.new(world: World) -> Scene {
  Scene {
    survey: Survey(world.snapshot, world.swell_heading()),
    chart: Chart(),
    defenses: Defenses(),
    scenery: Scenery(world),
    specks: Specks(),
    surveyed_day: world.weather.day,
  }
}

pub fn Scene.follow(edit self, world: World, stand_in: StandIn?, seconds: F32) {
  days = world.weather.day - replace(edit @surveyed_day, world.weather.day)
  if @snapshot_count != world.snapshot_count or @stand_in_row != stand_in?.row {
    match stand_in {
      some(rerun) => @survey.sound(Snapshot { ..world.snapshot, ghost_heights: rerun.heights })
      none => @survey.sound(world.snapshot)
    }

    @marked = stand_in?.suspect.marks else []
  }

  (@snapshot_count, @stand_in_row) = (world.snapshot_count, stand_in?.row)
  @survey.refine(world.swell_heading(), F32(days))
  @chart.redraw(@survey)
  @defenses.follow(world.snapshot.works, F32(world.time))
  @specks.step(@chart, world.swell_heading(), seconds)
  @scenery.step(world, seconds)
}

pub fn Scene.draw(
  self,
  world: World,
  gesture: Gesture?,
  shows_ghost: Bool,
  canvas: HTMLCanvasElement,
) {
  var frame = Frame.new(canvas)
  view = Framing(F32(frame.width), F32(frame.height))
  (long_side, short_side) = (max(frame.width, frame.height), min(frame.width, frame.height))
  sky = Sky {
    time: F32(world.time),
    pixel: view.camera.size.x / F32(long_side),
    heading: world.swell_heading(),
    storm: world.weather.storminess(),
  }

  map = frame.render_to_texture(long_side, short_side, shading.transparent, (edit pass) => {
    pass.camera = view.camera
    @draw_ground(edit pass, shows_ghost, sky)
    @specks.draw(edit pass, sky)
    @defenses.draw(edit pass, @chart, sky)
    @scenery.draw(edit pass, world, @chart, sky)
    if not @marked.is_empty() { marks.draw(edit pass, @marked, sky) }
    if gesture is some(pending) { defenses.draw_preview(edit pass, pending, world, sky) }
  })

  frame.render_to_screen(shading.black, (edit pass) => {
    pass.fill(pixel => {
      below = pixel.sample(map, view.upright(pixel.uv)).rgb()
      air.seen_through(below, view.place_at(pixel.uv), sky)
    })
  })
}

fn Scene.draw_ground(self, edit pass: RenderPass, shows_ghost: Bool, sky: Sky) {
  is_rerun = @stand_in_row is not none
  pass.fill(pixel => {
    here = @chart.read(pixel.position_2d())
    ghost_slope = pixel.derivative(_ => here.ghost_height)
    color = sea.flood(land.ground(here, sky), here, sky)
    if shows_ghost or is_rerun {
      ghost.overlay(color, here, ghost_slope, is_rerun, sky)
    } else {
      color
    }
  })
}
