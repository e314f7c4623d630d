// Judges whether a star is faint: first by its peak, and then by its flux once it has settled.
import ./background { percent_beyond_one_sigma }
import ./centroid { Settings }
import ./frames { Coordinate, Frame }
import ./neighbors
import ./pixel { height_above, is_finite }
import ./rules
import ./screening { Scene }
import ./search_box { SearchBox }
import ./window { Window }

// A star's peak and its flux each have to be more than this many times their noise.
const min_signal_to_noise = 5.0

// A sky that's clipped at its median adds this share of its noise to the flux, for each pixel.
const floored_sky_excess = 0.4

// `start` is the starting window, on the pixel at index `peak`.
pub fn is_peak_faint(scene: Scene, settings: Settings, peak: Size, start: Window) -> Bool {
  proved require rules.is_candidate(scene.frame, settings.near, peak)
  proved require start == rules.window_on(scene.frame, peak, settings.start_size)

  claim result == rules.is_dim(scene.frame, peak, settings)
  claim if rules.height_in(scene.frame, scene.frame.pixels[peak]) <= 5.0 * settings.least_noise {
    result
  }

  height = height_above(scene.frame.pixels[peak], scene.sky.median)
  proof rules.limit_grows(height, settings.least_noise, pixel_noise(scene, settings))
  height <= min_signal_to_noise * pixel_noise(scene, settings)
    or shows_noise(scene, settings.near, start, height / min_signal_to_noise)
}

// The noise in a sum of size² pixels is `size` times that of one. Dividing keeps a flux that's
// exactly at the limit faint, where 5.0 * (1.4 * 3.0) would round to just under 21.
pub fn is_flux_faint(scene: Scene, settings: Settings, flux: F64, area: Window) -> Bool {
  size = F64(area.size)
  floored_limit = size * (min_signal_to_noise + floored_sky_excess * size)
  flux / (min_signal_to_noise * size) <= pixel_noise(scene, settings)
    or shows_noise(scene, settings.near, area, flux / floored_limit)
}

fn pixel_noise(scene: Scene, settings: Settings) -> F64 {
  if scene.sky.noise > settings.least_noise { scene.sky.noise } else { settings.least_noise }
}

// Whether the sky is floored, and its bright side shows this much noise outside the star's window.
// Its dim side is too flat to show it all.
fn shows_noise(scene: Scene, near: SearchBox?, area: Window, noise: F64) -> Bool {
  claim result == rules.has_floored_noise(scene.frame, near, area, noise)

  (frame, sky) = (scene.frame, scene.sky)
  if not sky.is_floored { return false }
  threshold = sky.median + noise
  bright = match near {
    none => area.count_outside(frame, threshold, (_, _) => true)
    some(box) => area.count_outside(frame, threshold, (x, y) => {
      box.has_pixel(x, y) or is_beside_floor(frame, x, y, sky.median)
    })
  }

  prove if near is some(box) {
    every index in 0..frame.pixels.size {
      if is_finite(frame.pixels[index]) {
        (x, y) = (index % frame.side, index / frame.side)
        rules.may_be_noise(frame, near, index)
          == (box.has_pixel(x, y) or is_beside_floor(frame, x, y, sky.median))
      }
    }
  }

  prove bright == rules.count_beyond(area, frame, near, threshold)
  if bright == 0 { return false }
  finite = area.count_outside(frame, -F64.infinity(), (_, _) => true)
  prove finite == rules.count_beyond(area, frame, none, -F64.infinity())
  100 * bright > percent_beyond_one_sigma * finite
}

// Noise is scattered among the floor's pixels. A neighbor's light is a solid patch, of which only
// the rim is beside one.
fn is_beside_floor(frame: Frame, x: Coordinate, y: Coordinate, median: F64) -> Bool {
  claim result == rules.is_beside_floor(frame, x, y, median)

  neighbors.has_any(frame, x, y, other => F64(other.to_f32()) <= median)
}
