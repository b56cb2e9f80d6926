// A lemma about the settings that candidates combine into.

part of candidates

proof fn is_combined(candidates: Candidates, t: Size, h: Size, s: Size) {
  require t < candidates.thresholds.size, h < candidates.holds.size, s < candidates.snoozes.size

  spec setting = Setting {
    threshold: candidates.thresholds[t],
    hold: candidates.holds[h],
    snooze: candidates.snoozes[s],
  }

  claim any listed in candidates.settings() { identical(listed, setting) }

  prove identical(with_hold(setting.threshold, setting.hold, candidates.snoozes)[s], setting)
}
