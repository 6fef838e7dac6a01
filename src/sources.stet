// A log's lines, and what the engineer said about it.

import zone { Zone }
import ./formats { DateFormat }
import ./patterns { Capture }
import ./settings { Settings }

pub data Source {
  name: Text,
  lines: List<List<u8>>,
  is_cut: Bool = false,  // the last line has no line ending
  format: DateFormat,
  settings: Settings = Settings {},
}

pub fn Source.text(self, part: Capture) -> [u8] { @lines[part.line][part.start..part.end] }

// The zone that its dates are local times in. A format with %z or %s ignores --zone.
pub fn Source.local_zone(self) -> read Zone? {
  if @format.has_offset or @format.counts_seconds() { none } else { @settings.zone }
}
