// The marks on a suspect's place, or on its tipping spots.
import gpu { Buffer }
import graphics { RenderPass }
import shading { Quad, abs, srgb }
import ../rules/grid
import ../rules/suspects { Mark }
import ./paint { Sky }

// It's the yellow of the inquiry's strip, with a dark edge so that it shows on sand.
const yellow = srgb(0xffd83d)
const edge = srgb(0x10304a)
const reach = 2.2

pub fn draw(edit pass: RenderPass, marks: [Mark], sky: Sky) {
  pass.draw_quads(
    Buffer.of(marks),
    :alpha,
    mark => Quad.stroke(mark.from, mark.to, reach + 1.5),
    (pixel, mark) => {
      off_ring = abs(grid.distance_to_line(pixel.position_2d(), mark.from, mark.to) - reach)
      edge.mix(yellow, sky.inside(off_ring - 0.3))
        .with_alpha(sky.inside(off_ring - 0.3 - sky.pixel))
    },
  )
}
