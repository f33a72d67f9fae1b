// What lies between the viewer and the map: the shadows of clouds, and rain.
import shading { Rgb, Vec2, noise, rgb, smoothstep, vec2, white }
import ./paint { Sky, rough_noise }

const cloud_shade = rgb(0.78, 0.82, 0.9)
const storm_light = rgb(0.64, 0.67, 0.76)

pub fn seen_through(color: Rgb, place: Vec2, sky: Sky) -> Rgb {
  clouds = rough_noise((place - vec2(1.1, 0.4) * sky.time) * 0.022) + sky.storm * 0.15
  lit = color * white.mix(cloud_shade, smoothstep(0.55, 0.72, clouds))
    * white.mix(storm_light, sky.storm)

  downwind = place.dot(sky.heading) - sky.time * 70
  streaks = noise(vec2(downwind * 0.22, place.cross(sky.heading) * 5))
  lit.mix(white, smoothstep(0.88, 1, streaks) * sky.storm * 0.1)
}
