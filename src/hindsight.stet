// What one request has run into, which its corrections go by so as not to repeat a miss.
//
// The estimate alone can't see to that. It has one width for a whole region, and takes nothing from
// a move that starts at a limit.
import ./jams { Patience, Standstill }
import ./sticking { Sticking }
import ./tracker { Reversal, Tracker }
import ./units { Distance, Position, Span }

// One or two are usual while the slack is being learned.
const unseen_turns_allowed = 2

pub type Hindsight {
  // How wide the slack was at each position where the load turned around.
  widths: Map<Position, Span> = Map(),
  // The longest move that ended an attempt by doing nothing, and so may have stuck.
  doubted: Distance = 0,
  // The longest of those that was too long for the slack that the request had met there. It's
  // avoided even if it has worked, since a stiffened run-up always passes for slack in the
  // estimate. Once patience has run out they all count, so that each probe is longer than the last.
  stuck: Distance = 0,
  // With noise set, how many attempts have ended with a turn that the load wasn't seen to follow.
  unseen_turns: Size = 0,
  pub readonly patience: Patience = Patience {},
}

pub fn Hindsight.new() -> Hindsight { Hindsight {} }

pub spec fn Hindsight.width_at(self, position: Position) -> Span? { @widths.get(position) }

pub spec fn Hindsight.longest_avoided(self) -> Distance { max(@doubted, @stuck) }

pub spec fn Hindsight.agrees_with(self, slack: Distance) -> Bool {
  every _, width in @widths { width.has(slack) }
}

// Takes in whether the load followed the request's latest command.
pub fn Hindsight.note_command(edit self, tracker: Tracker) {
  @patience.note_command(tracker.ignored, tracker.settings)
}

// Takes in what the latest move ran into.
pub fn Hindsight.note(edit self, tracker: Tracker, has_ended_attempt: Bool) {
  claim every slack: Distance {
    if tracker.turn_agrees_with(slack) and (old self).agrees_with(slack) { @agrees_with(slack) }
  }

  // The narrowest is kept. A run into an obstruction loses more steps the longer it is, so going by
  // the latest would push harder each time.
  if tracker.reversal is some(Reversal { position, width }) {
    is_wider = @widths.get(position) is some(known) and width.most > known.most
    if not is_wider { @widths[position] = width }
  }

  if not has_ended_attempt { return }
  if tracker.movement.is_in_doubt and @patience.idle_attempts == 0 {
    @note_unseen_turn(tracker.ignored)
  }

  if @patience.has_run_out(tracker.settings) { @stuck = max(@stuck, tracker.ignored) }
  @patience.note_attempt(tracker.ignored, tracker.settings)

  if tracker.may_stick(tracker.ignored) { @doubted = max(@doubted, tracker.ignored) }

  // No allowance is made for the noise, since a run-up that sticks may be only just longer.
  width = @widths.get(tracker.reading.position)?.most else return
  if tracker.ignored > width { @stuck = max(@stuck, tracker.ignored) }
}

// With noise, a turn's slack may be measured at another reading each time, or too wide. So the
// widths alone won't stop a request from making the same turn again and again.
fn Hindsight.note_unseen_turn(edit self, size: Distance) {
  if @unseen_turns < unseen_turns_allowed { @unseen_turns += 1 } else { @stuck = max(@stuck, size) }
}

pub fn Hindsight.forget_slack(edit self) { @widths = Map() }

pub fn Hindsight.forget_sticking(edit self) {
  @doubted = 0
  @stuck = 0
  @unseen_turns = 0
}

// The slack's width at the latest reading, if the request has turned the load around there.
pub fn Hindsight.width_met(self, tracker: Tracker) -> Distance? {
  width = try @widths.get(tracker.reading.position)

  // A width that was only bounded is taken at its widest, so that the next turn measures it. Once
  // the sticking is known any turn does that, so an estimate within the bounds stands.
  estimated = tracker.width_here()
  if tracker.sticking().is_exact() and width.has(estimated) { estimated } else { width.most }
}

// The tracker's sticking, with doubt cast on the lengths that the request may have seen stick.
pub fn Hindsight.sticking_met(self, tracker: Tracker) -> Sticking {
  var sticking = tracker.spells.at_worst(tracker.estimate.sticking)
  if tracker.may_stick(@doubted) { avoid(edit sticking, @doubted, tracker.standstill) }
  avoid(edit sticking, @stuck, tracker.standstill)
  tracker.standstill.at_worst(sticking)
}

// A length that has worked is avoided too, unless ignored pieces already leave none trusted.
fn avoid(edit sticking: Sticking, size: Distance, standstill: Standstill) {
  if standstill.at_worst(sticking).is_known_to_work(size) {
    sticking = sticking.stiffened(0, size)
  } else {
    sticking.note_doubt(size)
  }
}
