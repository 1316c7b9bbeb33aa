// What a restart keeps.
part of proved

// With the same settings, and no word that the drive is untouched, a save gives just the tracker
// that a turn by hand would. That its line reads back is tested, in src/saves.tests.
pub fn resumes_as_after_turn_by_hand(
  edit saved: Tracker,
  is_reading_due: Bool,
  reading: Reading,
) -> ProofOnly<Bool> {
  claim result

  resumed = Save.of_tracker(saved, is_reading_due).resume(saved.settings, reading, false)
  saved.resync(reading)
  proof_only(identical(resumed, saved))
}
