// What outlasts a restart, and the line that it's written as.
//
// A line is the format's name and version, the save as JSON, and the CRC-32 of that JSON, with a
// colon between them.
import crc
import json { Json }
import unicode
import ./settings { RegionCount, Settings }
import ./spells { Spells }
import ./tracker { Estimate }
import ./units { Direction, Distance, Position }
import ./widths { Widths }

const heading = "backlash-v1:"

pub data Save {
  // The limits that the estimate's regions divide.
  low: Position,
  high: Position,
  // The latest reading.
  position: Position,
  estimate: Estimate,
  spells: Spells,
  is_sticking_assumed: Bool,
  contact: Contact?,
} where low < high and RegionCount.of(estimate.widths.region_count()) is not none

Save is Json { is_saved = true }

// The slack is taken up in a direction.
pub data Contact {
  direction: Direction,
  // How far the drive has turned that way, if the load hasn't been seen to follow. That this took
  // up the slack rests on the estimate or on `max_lost_motion`, which a restore may change.
  crossed: Distance?,
  // Whether it rests on the user's figure for the smallest move.
  is_assumed: Bool,
}

// The saved slack, in the regions that these settings have.
pub fn Save.widths_for(self, settings: Settings) -> Widths {
  claim result.region_count() == settings.regions

  saved = @estimate.widths
  before = Settings { ..settings, low: @low, high: @high, regions: saved.region_count() }
  if before == settings { return saved }
  if saved.given is not none { return Widths.new(settings.regions, saved.given) }

  var widths = Widths.new(settings.regions)
  for region in 0..settings.regions {
    // One region only lacks an estimate if they all do.
    width = saved.estimate_for(before.region_of(settings.middle_of(region))) else break
    widths.set(region, width)
  }

  widths
}

pub fn Save.line(self) -> Text {
  claim never panics

  body = json.encode(self)
  "{heading}{body}:{checksum(body)}"
}

// Returns none if the line is damaged.
pub fn Save.read(line: Str) -> Save? {
  claim never panics

  (body, sum) = (try unicode.trim(line).strip_prefix(heading)).cut_last(':')

  // A CRC is sure to notice one changed byte, but a character that isn't ASCII takes several.
  if not body.is_ascii() or sum != checksum(body) { return none }
  json.try_decode<Save>(body)
}

fn checksum(body: Str) -> Text { crc.crc32(0, body).hex(8) }
