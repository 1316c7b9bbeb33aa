// What one request has run into, which its corrections go by so as not to repeat a miss.
//
// The estimate alone can't see to that. It has one width for a whole region, and takes nothing from
// a move that starts at a limit.
import ./tracker { Reversal, Tracker }
import ./units { Distance, Position }

pub type Hindsight {
  // How wide the slack was at each position where the load turned around.
  widths: Map<Position, Distance> = Map(),
  // The longest move that ended an attempt by doing nothing, and so may have stuck.
  doubted: Distance = 0,
  // The longest of those that was too long for the slack that the request had met there. It's
  // avoided even if it has worked, since a stiffened run-up always passes for slack in the
  // estimate.
  stuck: Distance = 0,
}

pub fn Hindsight.new() -> Hindsight { Hindsight {} }

pub spec fn Hindsight.width_at(self, position: Position) -> Distance? { @widths.get(position) }

pub spec fn Hindsight.longest_avoided(self) -> Distance { max(@doubted, @stuck) }

// Takes in what the latest move ran into.
pub fn Hindsight.note(edit self, tracker: Tracker, has_ended_attempt: Bool) {
  // The narrowest is kept. A run into an obstruction loses more steps the longer it is, so going by
  // the latest would push harder each time.
  if tracker.reversal is some(Reversal { position, width }) {
    @widths[position] = min(@widths.get(position) else width, width)
  }

  if not has_ended_attempt { return }
  if tracker.may_stick(tracker.ignored) { @doubted = max(@doubted, tracker.ignored) }

  // The width may be off by the noise, and twice that much movement can go unseen.
  width = @widths.get(tracker.reading.position) else return
  if tracker.ignored > width + 3 * tracker.settings.noise { @stuck = max(@stuck, tracker.ignored) }
}

// A copy of the tracker to plan a correction with.
pub fn Hindsight.applied_to(self, tracker: Tracker) -> Tracker {
  claim result.has_same_bounds(tracker)
  claim if @width_at(tracker.reading.position) is some(width) {
    result.width_here() == width
  } else {
    identical(result.estimate.widths, tracker.estimate.widths)
  }

  var revised = copy tracker
  if @widths.get(tracker.reading.position) is some(width) { revised.suppose_width(width) }
  if tracker.may_stick(@doubted) { revised.suppose_doubt(@doubted) }
  revised.suppose_doubt(@stuck)
  revised
}
