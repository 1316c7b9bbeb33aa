// One spell of lost commands isn't taken for sticking.
part of proved

// A length that has worked doesn't count as sticking until two spells have each ignored a move at
// least that long, with no move that short working between them. Nor does the upper bound of
// `threshold()` rise from it. The history ends when there have been two such spells.
pub fn sticks_after_one_spell(
  settings: Settings,
  first: Reading,
  history: [(Steps, Reading)],
  length: Distance,
) -> Bool {
  claim not result

  var compensator = Compensator.new(settings, first)
  var has_worked = false, in_this_spell = false, in_earlier_spell = false
  for (steps, reading) in history {
    spec spells = compensator.tracked().spells
    spec sticking = compensator.tracked().estimate.sticking

    invariant if has_worked {
      sticking.has_worked(length) and sticking.largest_ignored() < length
    }

    invariant not (in_earlier_spell and in_this_spell)
    invariant in_earlier_spell or not (spells.earlier is some(earlier) and earlier.least >= length)
    invariant in_this_spell or not (spells.current is some(spell) and spell.longest() >= length)

    change = reading.position - compensator.position()
    if change.abs() > settings.noise {
      has_short_worked = steps.sign() == change.sign() and steps.abs() <= length
      in_earlier_spell = (in_earlier_spell or in_this_spell) and not has_short_worked
      in_this_spell = false
    } else if steps.abs() >= length {
      if in_earlier_spell { break }
      in_this_spell = true
    }

    was_smallest = compensator.threshold().smallest_effective == length
    compensator.record(steps, reading)
    Threshold { largest_ignored, smallest_effective } = compensator.threshold()
    works = smallest_effective is some(size) and size <= length
    if works { has_worked = true }
    if (has_worked and largest_ignored >= length) or (was_smallest and not works) { return true }
  }

  false
}
