// Says which logs share a clock, by --machine.

import ./sources { Source }

pub spec fn share_a_clock(sources: [Source], a: Int, b: Int) -> Bool {
  a == b
    or (sources[a].settings.machine is not none
      and sources[a].settings.machine == sources[b].settings.machine)
}

// Returns each log's machine, as the number of that machine's first log.
pub fn machines_of(sources: [Source]) -> List<Size> {
  claim result.size == sources.size
  claim every a in 0..sources.size {
    every b in 0..sources.size { (result[a] == result[b]) == share_a_clock(sources, a, b) }
  }

  List.filled_by(sources.size, log => {
    if sources[log].settings.machine is none { return log }
    sources[..log].find_where(other => other.settings.machine == sources[log].settings.machine)
      else log
  })
}
