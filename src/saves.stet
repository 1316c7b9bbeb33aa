// What outlasts a restart, and the line that it's written as.
//
// A line is the format's name and version, the save as JSON, and the CRC-32 of that JSON, with a
// colon between them.
import crc
import json { Json }
import unicode
import ./settings { RegionCount }
import ./spells { Spells }
import ./tracker { Estimate }
import ./units { Position }

const heading = "backlash-v1:"

pub data Save {
  // The limits that the estimate's regions divide.
  low: Position,
  high: Position,
  // The latest reading.
  position: Position,
  estimate: Estimate,
  spells: Spells,
  is_sticking_assumed: Bool,
} where low < high and RegionCount.of(estimate.widths.region_count()) is not none

Save is Json { is_saved = true }

pub fn Save.line(self) -> Text {
  body = json.encode(self)
  "{heading}{body}:{checksum(body)}"
}

// Returns none if the line is damaged.
pub fn Save.read(line: Str) -> Save? {
  (body, sum) = (try unicode.trim(line).strip_prefix(heading)).cut_last(':')

  // A CRC is sure to notice one changed byte, but a character that isn't ASCII takes several.
  if not body.is_ascii() or sum != checksum(body) { return none }
  json.try_decode<Save>(body)
}

fn checksum(body: Str) -> Text { crc.crc32(0, body).hex(8) }
