// Carries what proofs/rules.stet shows of the rules over to `measure` itself.
part of centroid

// Giving a noise, or a larger one, only ever changes a verdict to faint.
pub proof fn more_noise_only_makes_measure_faint(frame: Frame, settings: Settings, more: Noise) {
  require more >= settings.least_noise

  spec noisier = Settings { ..settings, least_noise: more }
  claim if measure(frame, settings) returns first and measure(frame, noisier) returns second {
    identical(second.verdict, first.verdict) or second.verdict is :faint
  }

  rules.more_noise_only_makes_rules_faint(frame, settings, more)
}

// A box that covers the whole cutout gives the same measurement as no box.
pub proof fn measure_ignores_whole_box(frame: Frame, settings: Settings, box: SearchBox) {
  require settings.near is none, rules.covers_cutout(box, frame.side)

  spec boxed = Settings { ..settings, near: box }
  claim if measure(frame, settings) returns first and measure(frame, boxed) returns second {
    identical(second, first)
  }

  rules.rules_ignore_whole_box(frame, settings, box)
}
