// What outlasts a restart, and the line that it's written as.
//
// A line is the format's name and version, the save as JSON, and the CRC-32 of that JSON, with a
// colon between them.
import crc
import json { Json }
import unicode
import ./play { Play }
import ./readings { Reading }
import ./settings { RegionCount, Settings }
import ./spells { Spells }
import ./tracker { Estimate, Tracker }
import ./units { Direction, Distance, Position, Span }
import ./widths { Widths }

const heading = "backlash-v1:"

pub data Save {
  // The limits that the estimate's regions divide.
  low: Position,
  high: Position,
  // The latest reading.
  position: Position,
  estimate: Estimate,
  spells: Spells,
  is_sticking_assumed: Bool,
  contact: Contact?,
} where low < high and RegionCount.of(estimate.widths.region_count()) is not none

Save is Json { is_saved = true }

// The slack is taken up in a direction.
pub data Contact {
  direction: Direction,
  // How far the drive has turned that way, if the load hasn't been seen to follow. That this took
  // up the slack rests on the estimate or on `max_lost_motion`, which a restore may change.
  crossed: Distance?,
  // Whether it rests on the user's figure for the smallest move.
  is_assumed: Bool,
}

pub fn Save.of_tracker(tracker: Tracker, is_reading_due: Bool) -> Save {
  contact = contact_of(tracker, :up) else contact_of(tracker, :down)
  Save {
    low: tracker.settings.low,
    high: tracker.settings.high,
    position: tracker.reading.position,
    estimate: tracker.estimate,
    spells: tracker.spells,
    is_sticking_assumed: tracker.assumed.sticking,
    contact: if is_reading_due { none } else { contact },
  }
}

// Returns none unless the slack is taken up this way.
fn contact_of(tracker: Tracker, direction: Direction) -> Contact? {
  play = tracker.play
  is_assumed = tracker.assumed.play
  crossed = play.gap(direction.opposite()).least
  has_followed = crossed < play.widest
    or (tracker.movement.direction == direction and not tracker.movement.has_lost_count)
  if play.is_taken_up(direction) and has_followed {
    return Contact { direction, crossed: none, is_assumed }
  }

  if crossed == 0 { return none }
  if crossed < (tracker.slack_at(tracker.reading.position) else play.widest) { return none }
  Contact { direction, crossed, is_assumed }
}

// Goes on from a save as after a turn by hand, which counts any spell if the load has moved. If it
// hasn't, and the drive is untouched, slack that was taken up still is.
pub fn Save.resume(self, settings: Settings, reading: Reading, is_untouched: Bool) -> Tracker {
  estimate = Estimate { ..@estimate, widths: @widths_for(settings) }
  saved_at = Reading { position: @position }
  var tracker = Tracker.having_learned(settings, saved_at, estimate, @spells, @is_sticking_assumed)
  tracker.resync(reading)

  has_stayed = is_untouched and (reading.position - @position).abs() <= settings.noise
  if not has_stayed { return tracker }
  contact = @contact else return tracker
  play = contact.applied_to(tracker.play)
  tracker.with_play(play, contact.is_assumed)
}

fn Contact.applied_to(self, play: Play) -> Play {
  steps = @crossed else return play.after_following(@direction)
  play.after_turning(@direction, Span { least: steps, most: steps })
}

// The saved slack, in the regions that these settings have.
fn Save.widths_for(self, settings: Settings) -> Widths {
  claim result.region_count() == settings.regions

  saved = @estimate.widths
  before = Settings { ..settings, low: @low, high: @high, regions: saved.region_count() }
  if before == settings { return saved }
  if saved.given is not none { return Widths.new(settings.regions, saved.given) }

  var widths = Widths.new(settings.regions)
  for region in 0..settings.regions {
    // One region only lacks an estimate if they all do.
    width = saved.estimate_for(before.region_of(settings.middle_of(region))) else break
    widths.set(region, width)
  }

  widths
}

pub fn Save.line(self) -> Text {
  claim never panics

  body = json.encode(self)
  "{heading}{body}:{checksum(body)}"
}

// Returns none if the line is damaged.
pub fn Save.read(line: Str) -> Save? {
  claim never panics

  (body, sum) = (try unicode.trim(line).strip_prefix(heading)).cut_last(':')

  // A CRC is sure to notice one changed byte, but a character that isn't ASCII takes several.
  if not body.is_ascii() or sum != checksum(body) { return none }
  json.try_decode<Save>(body)
}

fn checksum(body: Str) -> Text { crc.crc32(0, body).hex(8) }
