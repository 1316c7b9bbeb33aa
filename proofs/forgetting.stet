// What's forgotten doesn't come back through a request that was under way, whatever that held.
part of proved

// Once it's asked for a move, the request holds no width that it has met. The estimate is as
// forgetting left it, even if an end stop was found just then, and so is the one that a later end
// stop would put back.
pub fn drops_forgotten_slack(
  edit compensator: Compensator,
  edit request: Request,
  width: Distance?,
  place: Position,
) -> ProofOnly<Bool> {
  claim if (old compensator).may_own(old request) { result }

  compensator.forget_slack(width) catch _ { return proof_only(true) }
  _ = compensator.next_move(edit request) catch problem {
    if problem is :reading_due { return proof_only(true) }
  }

  proof_only(
    requests.hindsight_of(request).width_at(place) is none
      and compensator.tracked().estimate.widths.has_only(width)
      and not (requests.first_estimate(request) is some(first) and not first.widths.has_only(width))
  )
}

// The same goes for the sticking, and the lengths that the request's corrections avoid.
pub fn drops_forgotten_sticking(
  edit compensator: Compensator,
  edit request: Request,
  smallest_move: Length,
) -> ProofOnly<Bool> {
  claim if (old compensator).may_own(old request) { result }

  compensator.forget_sticking(smallest_move) catch _ { return proof_only(true) }
  spec left = compensator.tracked()
  _ = compensator.next_move(edit request) catch problem {
    if problem is :reading_due { return proof_only(true) }
  }

  proof_only(
    requests.hindsight_of(request).longest_avoided() == 0
      and identical(compensator.tracked().spells, left.spells)
      and identical(compensator.tracked().estimate.sticking, left.estimate.sticking)
      and identical(
        (requests.first_estimate(request) else left.estimate).sticking,
        left.estimate.sticking,
      )
  )
}
