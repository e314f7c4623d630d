// Measures a frame without the pixels that could be taken for its star.
import half { F16 }
import ./background
import ./bad_pixels { BadPixels }
import ./centroid { Measurement, Settings }
import ./cleaning_rules { is_despiked, is_listed, is_masked, is_removed }
import ./frames { Frame }
import ./pixel { Height, is_finite }
import ./rules { covers_infinity, covers_level, is_flagged, median_of }
import ./search_box { SearchBox }
import ./spikes
import ./window { Window, WindowSize, is_alike, light_in }

part proofs/cleaning

// What's removed from every frame.
pub data Filters { listed: BadPixels, spike_height: Height? }

// Room for a frame's pixels after each filter, which only grows for the largest frame so far.
pub type Workspace { masked: List<F16> = [], despiked: List<F16> = [] }

pub fn Workspace.new() -> Workspace { Workspace {} }

pub fn Workspace.measure(
  edit self,
  frame: Frame,
  settings: Settings,
  filters: Filters,
) -> Measurement {
  area = frame.pixels.size
  @masked.grow_to(area, pixel.nan)
  @despiked.grow_to(area, pixel.nan)
  measure(frame, settings, filters, edit @masked[..area], edit @despiked[..area])
}

fn measure(
  frame: Frame,
  settings: Settings,
  filters: Filters,
  edit masked: [F16],
  edit despiked: [F16],
) -> Measurement {
  require masked.size == frame.pixels.size, despiked.size == frame.pixels.size

  claim never allocates
  claim never frees
  claim terminates

  // The verdict is the one that the rules give to the frame less its listed pixels and its spikes.
  claim is_masked(frame, filters.listed.places, settings.saturation, masked)
  claim is_despiked(
    Frame { side: frame.side, pixels: masked },
    settings.saturation,
    filters.spike_height,
    despiked,
  )
  claim identical(
    result.verdict,
    rules.verdict_for(Frame { side: frame.side, pixels: despiked }, settings),
  )

  // An unlisted finite pixel at the level saturates the frame, even if it looks like a spike.
  claim every index, saved in frame.pixels {
    if is_finite(saved)
        and saved.to_f32() >= settings.saturation.to_f32()
        and not is_listed(filters.listed.places, frame.side, index) {
      result.verdict is :saturated
    }
  }

  // No light is taken from a window that touches a pixel at the level, listed or not, at any pass.
  claim before Window.light(area, _, _) { not covers_level(area, frame, settings.saturation) }

  claim result.excluded == frame.pixels.count(each => not is_finite(each))
  claim result.removed is some(count)
    and count == cleaning_rules.removed_count(frame.pixels, despiked)

  filters.listed.mask(frame, settings.saturation, edit masked)
  unlisted = Frame { side: frame.side, pixels: masked }
  match filters.spike_height {
    some(limit) => spikes.remove(unlisted, settings.saturation, limit, edit despiked)
    none => despiked.copy_from(masked)
  }

  cleaned = Frame { side: frame.side, pixels: despiked }
  proof cleaning_rules.level_is_kept(
    frame, filters.listed.places, settings.saturation, filters.spike_height, unlisted, cleaned,
  )
  found = centroid.measure(cleaned, settings)

  // Cleaning never makes a pixel finite, so any more that are excluded now were removed.
  proof cleaning_rules.removals_add_up(frame.pixels, despiked)
  excluded = frame.pixels.size - (background.take_census(frame.pixels)?.finite else 0)
  Measurement { verdict: found.verdict, excluded, removed: found.excluded - excluded }
}
