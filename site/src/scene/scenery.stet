// The things that stand on the map.
import gpu { Buffer }
import graphics { RenderPass }
import ../world { World }
import ./chart { Chart }
import ./country { Tree }
import ./holiday { Holiday }
import ./paint { Sky }
import ./props
import ./roofs { Roof }

pub type Scenery { trees: Buffer<Tree>, holiday: Holiday }

pub fn Scenery.new(world: World) -> Scenery {
  Scenery { trees: Buffer.of(country.plant_trees()), holiday: Holiday(world.snapshot) }
}

pub fn Scenery.step(edit self, world: World, seconds: F32) {
  @holiday.step(world.snapshot, world.weather.is_stormy(), seconds)
}

pub fn Scenery.draw(self, edit pass: RenderPass, world: World, chart: Chart, sky: Sky) {
  pass.draw_quads(
    @trees,
    :alpha,
    tree => tree.quad(),
    (pixel, tree) => {
      if chart.read(tree.place).turf < 0.5 { return none }
      tree.color_at(pixel.position_2d(), sky)
    },
  )
  pass.draw_quads(
    Buffer.of(world.buildings.map(building => Roof(building, sky.time))),
    :alpha,
    roof => roof.quad(),
    (pixel, roof) => roof.color_at(pixel.position_2d(), sky),
  )
  pass.draw_quads(
    Buffer.of(@holiday.props() + world.fleet.trucks.map(props.of_truck) + holiday.gulls(sky.time)),
    :alpha,
    prop => prop.quad(),
    (pixel, prop) => prop.color_at(pixel.position_2d(), sky),
  )
}
