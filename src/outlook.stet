// What a move is planned with: what the tracker knows, and whatever is supposed on top of that.
//
// Every supposition is made here. The planner sees only an Outlook, which can't record a reading
// or be saved, so nothing that's supposed can be taken for something learned.
import ./hindsight { Hindsight }
import ./play { Play }
import ./readings { Reading }
import ./settings { Approach, Settings }
import ./sticking { Sticking }
import ./tracker { Tracker }
import ./units { Direction, Distance, Steps }
import ./widths { Widths }

pub type Outlook {
  // These may be supposed.
  pub readonly settings: Settings,
  pub readonly width_here: Distance,
  pub readonly sticking: Sticking,
  pub readonly unanswered: Steps,
  pub readonly ignored: Distance,
  pub readonly is_in_spell: Bool,
  // These are always the tracker's own.
  pub readonly reading: Reading,
  pub readonly play: Play,
  pub readonly crept: Steps,
  pub readonly known_to_stick: Distance,
  widths: read Widths,
  // The regions whose estimates `width_here` stands in for.
  region_of_turn: Size? = none,
  region_between_switches: Size? = none,
}

// A request's first attempt supposes nothing.
pub fn Outlook.plain(tracker: Tracker) -> Outlook {
  // Claims judge moves by this outlook, so a slip in it would otherwise excuse the same in them.
  claim result.has_bounds_of(tracker)
  claim result.width_here == (tracker.slack_at(tracker.reading.position) else 0)
    and result.widest_slack() == tracker.estimate.widths.widest()
    and identical(result.sticking, tracker.sticking())

  Outlook {
    settings: tracker.settings,
    width_here: tracker.width_here(),
    sticking: tracker.sticking(),
    unanswered: tracker.standstill.unanswered,
    ignored: tracker.ignored,
    is_in_spell: tracker.spells.current is not none,
    reading: tracker.reading,
    play: tracker.play,
    crept: tracker.crept,
    known_to_stick: tracker.estimate.sticking.largest_ignored(),
    widths: tracker.estimate.widths,
  }
}

// Its very first move may suppose that the current spell was a jam, which has cleared.
pub fn Outlook.hopeful(tracker: Tracker) -> Outlook {
  sticking = tracker.estimate.sticking
  Outlook { ..Outlook.plain(tracker), sticking, unanswered: 0, is_in_spell: false }
}

// A correction, or a probe for a jam, supposes the slack and sticking that its request has met.
pub fn Outlook.with_hindsight(tracker: Tracker, hindsight: Hindsight) -> Outlook {
  from tracker

  claim result.has_bounds_of(tracker)
  claim result.sticking.largest_ignored() == tracker.sticking().largest_ignored()
  claim if hindsight.width_at(tracker.reading.position) is some(width) {
    can_keep = tracker.sticking().is_exact() and width.has(tracker.width_here())
    result.width_here == if can_keep { tracker.width_here() } else { width.most }
  } else {
    result.width_here == tracker.width_here()
      and result.widest_slack() == tracker.estimate.widths.widest()
  }

  var outlook = Outlook.plain(tracker)
  outlook.sticking = hindsight.sticking_met(tracker)
  if hindsight.width_met(tracker) is some(width) {
    outlook.width_here = width
    outlook.region_of_turn = tracker.settings.region_of(tracker.reading.position)
    outlook.ignored = 0  // A move that did nothing is then no reason to measure it again.
  }

  outlook
}

// A correction also supposes that the limits are at the switches that its request has met.
pub fn Outlook.between_switches(self, narrowed: Settings) -> Outlook {
  region_between_switches = narrowed.region_of(@reading.position)
  Outlook { ..self, settings: narrowed, region_between_switches }
}

// A plan records made-up readings, so it takes its outlooks from a tracker of its own. If nothing
// is known of the place within the slack, a one-sided plan supposes that an earlier one took that
// up. A command that has gone unanswered is something, though it may have stuck.
pub fn tracker_for_plan(real: Tracker, approach: Approach) -> Tracker {
  side = approach.direction() else return real
  is_unknown = real.play == Play.unknown(real.play.widest) and real.standstill.unanswered == 0
  if is_unknown {
    real.with_play(real.play.after_following(side), real.assumed.play)
  } else {
    real
  }
}

pub fn Outlook.room(self, direction: Direction) -> Distance { @reading.room(@settings, direction) }

// The widest slack of any region.
pub fn Outlook.widest_slack(self) -> Distance {
  claim result <= max(@widths.widest(), @width_here)

  if @region_of_turn is none and @region_between_switches is none { return @widths.widest() }
  max(@width_here, @widths.widest_outside(@region_of_turn, @region_between_switches))
}

// Whether the limits on a move, and on its compensation, are the tracker's own.
pub spec fn Outlook.has_bounds_of(self, tracker: Tracker) -> Bool {
  @settings == tracker.settings
    and @reading == tracker.reading
    and identical(@play, tracker.play)
    and @crept == tracker.crept
    and @unanswered == tracker.standstill.unanswered
    and @known_to_stick == tracker.estimate.sticking.largest_ignored()
}
