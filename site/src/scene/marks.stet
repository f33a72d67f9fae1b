// The marks on a suspect's place, or on its tipping spots.
import gpu { Buffer }
import graphics { RenderPass }
import shading { Quad, abs, srgb }
import ../rules/grid
import ../rules/suspects { Place }
import ./paint { Sky }

// It's the yellow of the inquiry's strip, with a dark edge so that it shows on sand.
const yellow = srgb(0xffd83d)
const edge = srgb(0x10304a)
const reach = 2.2

pub fn draw(edit pass: RenderPass, places: [Place], sky: Sky) {
  pass.draw_quads(
    Buffer.of(places),
    :alpha,
    place => Quad.stroke(place.from, place.to, reach + 1.5),
    (pixel, place) => {
      off_ring = abs(grid.distance_to_line(pixel.position_2d(), place.from, place.to) - reach)
      edge.mix(yellow, sky.inside(off_ring - 0.3))
        .with_alpha(sky.inside(off_ring - 0.3 - sky.pixel))
    },
  )
}
