// Reads heights that were typed up from a notebook, or copied from a spreadsheet.
import ./plan { Elevation, Reading }
import ./plot { Distance, Metres, Spot }

pub data BadLine { number: Int }

// Each line has east, south and height. The first may be headings instead.
pub fn read(text: Str) -> List<Reading> {
  var readings = List<Reading>()
  for index, line in text.lines() {
    is_heading = index == 0 and not line.bytes.any(byte => byte.is_digit())
    if line.is_blank() or is_heading { continue }
    readings.push(read_line(line) else fail BadLine { number: index + 1 })
  }

  readings
}

// Only the first of these that a line has can part its numbers, and any other comma is a decimal
// mark. So a line that's a number short can't make it up by cutting another in two.
const gaps: List<Text> = [";", ", ", " ,", " ", ","]

fn read_line(line: Str) -> Reading? {
  plain = line.trim().replace("\t", ";")
  gap = try gaps.first_where(it => plain.contains(it))
  cells = plain.split_text(gap).list().filter(cell => not cell.is_blank())
  [east, south, height] = cells.map(read_metres) else return none
  at = Spot { east: try Distance.of(try east), south: try Distance.of(try south) }
  Reading { at, height: try Elevation.of(try height) }
}

fn read_metres(cell: Str) -> Metres? {
  Metres.from_float(try cell.trim().replace(",", ".").to_float(), :half_up)
}
