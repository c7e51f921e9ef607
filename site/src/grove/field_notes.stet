// Reads heights that were typed up from a notebook, or copied from a spreadsheet.
import ./plan { Elevation, Reading }
import ./plot { Distance, Metres, Spot }

pub data BadLine { number: Int }

// Each line has east, south and height. The first may be headings instead.
pub fn read(text: Str) -> List<Reading> {
  var readings = List<Reading>()
  for index, line in text.lines() {
    is_heading = index == 0 and not line.bytes.any(byte => byte.is_digit())
    if line.is_blank() or is_heading { continue }
    readings.push(read_line(line) else fail BadLine { number: index + 1 })
  }

  readings
}

// A comma is a decimal mark if spaces, tabs or semicolons already part three numbers.
fn read_line(line: Str) -> Reading? {
  spaced = line.replace(";", " ").replace(", ", " ")
  comma = if spaced.words().list().size == 3 { "." } else { " " }
  cleaned = spaced.replace(",", comma)
  [east, south, height] = cleaned.words().list().map(read_metres) else return none
  at = Spot { east: try Distance.of(try east), south: try Distance.of(try south) }
  Reading { at, height: try Elevation.of(try height) }
}

fn read_metres(word: Str) -> Metres? { Metres.from_float(try word.to_float(), :half_up) }
