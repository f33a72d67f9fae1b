// Specks that run along the surf, to show which way the sand is going and how fast. They're only a
// picture of the drift, and carry none of the ledger's sand.
import gpu { Buffer }
import graphics { RenderPass }
import shading { Quad, Rgb, Rgba, Vec2, random, saturate, smoothstep, sqrt, srgb, vec2 }
import ../rules/grid
import ./chart { Chart }
import ./land
import ./paint { Sky }

const speck_count = 450
const lifetime = 3.0
const gold = srgb(0xffc43d)

data Speck {
  seed: u32,
  place: Vec2 = Vec2.zero(),
  velocity: Vec2 = Vec2.zero(),
  color: Rgb = gold,
  age: F32 = 0,
}

pub type Specks { all: Buffer<Speck> }

pub fn Specks.new() -> Specks {
  Specks { all: Buffer.filled_by(speck_count, k => Speck { seed: u32.wrap(k) *% 2 }) }
}

pub fn Specks.step(edit self, chart: Chart, heading: Vec2, seconds: F32) {
  @all.each((_, edit speck) => speck.step(chart, heading, seconds))
}

// A speck that isn't in the surf tries another place at the next frame, until it finds some.
fn Speck.step(edit self, chart: Chart, heading: Vec2, seconds: F32) {
  here = chart.read(@place)
  @age += seconds
  if @age > lifetime or here.energy < 0.04 or not (0.09 < here.height < 0.6) {
    seed = @seed +% speck_count * 2
    self = Speck { seed, place: vec2(random(seed) * grid.columns, random(seed +% 1) * grid.rows) }
    return
  }

  uphill = chart.slope_at(@place).normalize_or_zero()
  @velocity = (heading - uphill * heading.dot(uphill)) * here.energy * 11
  @place += @velocity * seconds
  dyed = saturate(sqrt(max(here.dyes.x + here.dyes.y + here.dyes.z, 0)) * 4)
  @color = gold.mix(land.dye_color(here.dyes), dyed)
}

pub fn Specks.draw(self, edit pass: RenderPass, sky: Sky) {
  pass.draw_quads(
    @all,
    :alpha,
    speck => Quad.square(speck.place, 0.3 + (speck.tail() - speck.place).length()),
    (pixel, speck) => speck.color_at(pixel.position_2d(), sky),
  )
}

fn Speck.tail(self) -> Vec2 { @place - @velocity * 0.22 }

fn Speck.color_at(self, place: Vec2, sky: Sky) -> Rgba {
  fade = smoothstep(0, 0.5, @age) * smoothstep(lifetime, lifetime - 1, @age)
  @color.with_alpha(sky.inside(grid.distance_to_line(place, @place, @tail()) - 0.14) * fade)
}
