// Looks at a frame as a whole, before any star or spike is looked for in it.
import half { F16 }
import ./background { Background, Census }
import ./frames { Frame }
import ./overflow
import ./pixel { reaches }
import ./rules { finite_count, has_floor, is_flagged, median_of, noise_of }

// A frame that has passed the screening, with what that found out about it.
pub type Scene {
  pub readonly frame: Frame,
  pub readonly census: Census,
  pub readonly sky: Background,
}
  claim background.describes(@census, @frame.pixels)
  claim identical(@sky.median, median_of(@frame.pixels))
  claim identical(@sky.noise, noise_of(@frame.pixels))
  claim @sky.is_floored == has_floor(@frame.pixels)

// How many of the frame's pixels are NaN or infinite.
pub fn Scene.excluded(self) -> Size { @frame.pixels.size - @census.finite }

// A frame is `saturated` here by a finite pixel at the level, or by a burnt-out core.
pub type Outcome = blank | saturated(excluded: Size) | passed(Scene)

pub fn screen(frame: Frame, level: F16) -> Outcome {
  claim (result is :blank) == (finite_count(frame.pixels) == 0)
  claim (result is not :passed(_)) == is_flagged(frame, level)
  claim if result is :saturated(excluded) {
    excluded == frame.pixels.size - finite_count(frame.pixels)
  }

  claim if result is :passed(scene) { identical(scene.frame, frame) }

  census = background.take_census(frame.pixels) else return :blank
  excluded = frame.pixels.size - census.finite
  if any_reaches(frame.pixels, level) { return :saturated(excluded) }

  // A core is +infinity, so a frame whose pixels are all finite needn't be searched for one.
  sky = background.estimate(frame.pixels, census)
  prove if rules.has_burnt_core(frame, sky.median) { excluded > 0 }
  if excluded > 0 and overflow.has_burnt_core(frame, sky.median) { return :saturated(excluded) }
  :passed(Scene { frame, census, sky })
}

simd fn any_reaches(pixels: [F16], level: F16) -> Bool { pixels.any(each => reaches(each, level)) }
