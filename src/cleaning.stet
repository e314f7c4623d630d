// Measures a frame without the pixels that could be taken for its star.
import half { F16 }
import ./background
import ./bad_pixels { BadPixels }
import ./centroid { Measurement, Settings }
import ./frames { Frame }
import ./pixel { Height }
import ./spikes

// What's removed from every frame.
pub data Filters { listed: BadPixels, spike_height: Height? }

// Room for a frame's pixels after each filter, which only grows for the largest frame so far.
pub type Workspace { masked: List<F16> = [], despiked: List<F16> = [] }

pub fn Workspace.new() -> Workspace { Workspace {} }

pub fn Workspace.measure(
  edit self,
  frame: Frame,
  settings: Settings,
  filters: Filters,
) -> Measurement {
  area = frame.pixels.size
  @masked.grow_to(area, pixel.nan)
  @despiked.grow_to(area, pixel.nan)
  measure(frame, settings, filters, edit @masked[..area], edit @despiked[..area])
}

fn measure(
  frame: Frame,
  settings: Settings,
  filters: Filters,
  edit masked: [F16],
  edit despiked: [F16],
) -> Measurement {
  require masked.size == frame.pixels.size, despiked.size == frame.pixels.size

  claim never allocates
  claim never frees
  claim terminates

  filters.listed.mask(frame, settings.saturation, edit masked)
  unlisted = Frame { side: frame.side, pixels: masked }
  match filters.spike_height {
    some(limit) => spikes.remove(unlisted, settings.saturation, limit, edit despiked)
    none => despiked.copy_from(masked)
  }

  found = centroid.measure(Frame { side: frame.side, pixels: despiked }, settings)

  // Cleaning never makes a pixel finite, so any more that are excluded now were removed.
  excluded = frame.pixels.size - (background.take_census(frame.pixels)?.finite else 0)
  Measurement { verdict: found.verdict, excluded, removed: found.excluded - excluded }
}
