// How quantities and verdicts are written on the page.
import ./grove/crescent { Id, Position }
import ./grove/harvest { Verdict }
import ./grove/hillside { Place }
import ./grove/plot { Metres, to_float }

pub fn litres(amount: Int) -> Text { "{amount.with_commas()} L" }

pub fn area(square_metres: F64) -> Text {
  "{square_metres.round().to_int_clamped().with_commas()} m²"
}

pub fn earth(cubic_metres: F64) -> Text { "{cubic_metres.to_fixed(2)} m³" }

// The two ends of a limit, with no more decimals than they need.
pub fn range(low: Metres, high: Metres) -> Text { "{to_float(low)} to {to_float(high)}" }

expect range(1.5, 6) == "1.5 to 6"

pub fn minutes(total: Int) -> Text {
  if total < 60 { return "{total} min" }
  if total % 60 == 0 { "{total / 60} h" } else { "{total / 60} h {(total % 60).zero_pad(2)}" }
}

pub fn bearing(degrees: Int) -> Text {
  points = ["N", "NE", "E", "SE", "S", "SW", "W", "NW"]
  "{degrees}° {points[(degrees + 22) / 45 % 8]}"
}

expect bearing(350) == "350° N" and bearing(203) == "203° SW"

pub fn position(degrees: Position) -> Text {
  if degrees == 0 { return "Belly" }
  "{degrees.abs()}° {if degrees < 0 { "left" } else { "right" }}"
}

pub table verdict(given: Verdict) -> Str {
  :watered => "Watered"
  :starved => "Starved"
  :thirsty => "Thirsty"
  :shallow => "Shallow"
}

pub fn toward(place: Place) -> Text {
  match place {
    :tree(id) => "to tree {id}"
    :hollow => "into a hollow"
    :off_plot => "off the plot"
  }
}

// "tree 4", "trees 4 and 2" or "trees 4, 2 and 7".
pub fn trees(ids: [Id]) -> Text {
  names = ids.map(id => "{id}")
  last = names.last() else return "no tree"
  if ids.size == 1 { "tree {last}" } else { "trees {names[..ids.size - 1].join(", ")} and {last}" }
}

expect trees([4]) == "tree 4" and trees([4, 2, 7]) == "trees 4, 2 and 7"
