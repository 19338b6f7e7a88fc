// The two kinds of flock, and how the probe can be held on each.
import json { Json }
import ./probe { Along, Probe, Tilt }

// A ewe is bare right across, from her udder to `bare_to` millimetres along.
pub table Kind | bare_to: Along | most_tilt: Tilt {
  clipped      | 210            | 30
  hill         | 90             | 70
}

pub Kind is Json

pub fn Kind.allows(self, probe: Probe) -> Bool {
  claim result == if self == :hill { probe.y <= 90 } else { -30 <= probe.tilt <= 30 }

  probe.y <= @bare_to and probe.tilt.abs() <= @most_tilt
}

// Stops the probe at the edge of the wool and at the end of its tilt, and leaves the rest as asked.
pub fn Kind.limit(self, probe: Probe) -> Probe {
  claim @allows(result)
  claim result
    == if self == :hill {
      Probe { ..probe, y: min(probe.y, 90) }
    } else {
      Probe { ..probe, tilt: probe.tilt.clamp(-30, 30) }
    }

  Probe { ..probe, y: min(probe.y, @bare_to), tilt: probe.tilt.clamp(-@most_tilt, @most_tilt) }
}

test "a nudge stops at the end of each control, for each kind of ewe" {
  expect Kind.clipped.limit(Probe {}.nudged(x: 999, y: -1, tilt: -99, turn: 999, depth: 999))
    == Probe { x: 105, y: 0, tilt: -30, turn: 90, depth: 240 }

  far = Probe {}.nudged(x: 30, y: 180, tilt: 99)
  expect Kind.clipped.limit(far) == Probe { x: 30, y: 180, tilt: 30 }
  expect Kind.hill.limit(far) == Probe { x: 30, y: 90, tilt: 70 }
}
