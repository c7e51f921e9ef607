// Which of the measured heights have a say in the ground. A small step between two close ones would
// be a steep slope, and would bend the ground far away, so the later of them is set aside.
import ./plan { Reading }
import ./spline { are_a_metre_apart }

// `is_set_aside` has an answer for each reading, in the plan's order, and `in_use` has the others.
pub data Survey { is_set_aside: List<Bool> = [], in_use: List<Reading> = [] }

pub fn Survey.new(readings: [Reading]) -> Survey {
  claim result.is_of(readings) and are_a_metre_apart(result.in_use)

  var survey = Survey {}
  for reading in readings {
    is_close = survey.in_use.any(it => are_within_a_metre(it, reading))
    survey.is_set_aside.push(is_close)
    if not is_close { survey.in_use.push(reading) }
  }

  survey
}

// A height is set aside just when it's under a metre from an earlier one that's in use.
spec fn Survey.is_of(self, readings: [Reading]) -> Bool {
  @is_set_aside.size == readings.size
    and (every later, reading in readings {
      @is_set_aside[later] == any earlier in 0..later {
        not @is_set_aside[earlier] and are_within_a_metre(readings[earlier], reading)
      }
    })
    and (every at, reading in readings { @is_set_aside[at] or @in_use.has(reading) })
    and every used in @in_use {
      any at, reading in readings { reading == used and not @is_set_aside[at] }
    }
}

// This is in whole centimetres, so that exactly a metre is never rounded to less.
fn are_within_a_metre(a: Reading, b: Reading) -> Bool {
  claim result == not are_a_metre_apart([a, b])

  (east, south) = (a.at.east.units - b.at.east.units, a.at.south.units - b.at.south.units)
  east * east + south * south < 100 * 100
}
