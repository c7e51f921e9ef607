import json
import random
import test_tabs { BrowserTab, css }
import ../grove/plot { Metres, to_float }
import ../grove/slopes { dug, slope_needing_300, slope_needing_450, usual_at }
import ../map/shapes { encloses, rings_of }
import ../pages { drawn, number_in, open_card }

with test_tabs

// The bank's side meets the floor 46 cm from the string, and 1 cm above the ground there.
test "on a steep slope, the water is only as deep as it is at the foot of the bank" {
  tab = open_card(slope_needing_450(north: 4.8), [
    dug(Crescent { ..usual_at(10, 14), radius: 1.5, bank_cm: 35 }, 10),
  ])
  expect tab.texts(css(".section text, .advice")) == [
    "34 cm deep",
    "It's 25 L short, and its basin can only hold 425 L. Make the crescent wider, or dig the floor deeper.",
  ]
  expect tab.has_text(css(".panel .alert"), "it spills over the bank")
}

// The bank's side meets the ground 35 cm from the string, and 7 cm higher than it is there.
test "behind an undug bank on a steep slope, the water is only as deep as it is at the foot" {
  tab = open_card(slope_needing_450(north: 4), [usual_at(10.3, 15.4)])
  expect tab.texts(css(".section text, .advice"))
    == ["23 cm deep", "It's 98 L short, and its basin can only hold 352 L. Make the bank higher."]
}

// The top of the earth, as README.md has it, on ground that falls by `fall` toward the belly. It's
// in metres above the ground at the string, and `out` is how far a point is past the string.
fn earth_at(crescent: Crescent, fall: F64, out: F64) -> F64 {
  is_floor = -to_float(crescent.radius) <= out <= 0.0
  floor = -fall * out - if is_floor { F64(crescent.dug_cm) / 100.0 } else { 0.0 }
  max(floor, F64(crescent.bank_cm) / 100.0 - max(0.0, out.abs() - 0.125))
}

// The drawing's own scales are read from the bank's top, which is 25 cm wide, and from how far
// that's above the ground's lower end.
fn expect_drawn_as_built(tab: BrowserTab, crescent: Crescent, fall: F64) {
  (bank, soil) = (drawn(tab, ".section .bank"), drawn(tab, ".soil"))
  crest = rings_of(bank)[0].sorted_by(it => it.y.ordered_bits())[..2]
  (string, across) = ((crest[0].x + crest[1].x) / 2.0, (crest[0].x - crest[1].x).abs() / 0.25)
  low_end = rings_of(soil)[0]
      .filter(it => (it.x == 0.0 or it.x == 336.0) and it.y < 128.0)
      .max_by(it => it.y.ordered_bits())
    else panic("the ground has two ends")
  bank_height = F64(crescent.bank_cm) / 100.0
  up = (low_end.y - crest[0].y) / (bank_height + fall * (low_end.x - string) / across)
  ground = crest[0].y + bank_height * up
  outs = List.filled_by(
    crescent.radius.units + 40,
    cm => F64(cm) / 100.0 + 0.005 - to_float(crescent.radius),
  )
  for out in outs {
    (x, y) = (string + out * across, ground - earth_at(crescent, fall, out) * up)
    expect not encloses(bank, x, y - 0.5) and not encloses(soil, x, y - 0.5)
    expect encloses(bank, x, y + 0.5) or encloses(soil, x, y + 0.5)
  }

  if tab.count(css(".pool")) == 0 { return }
  level = (ground - rings_of(drawn(tab, ".pool"))[0][0].y) / up
  bed = outs.filter(it => it < 0.0).map(out => earth_at(crescent, fall, out)).min() else 0.0
  expect F64(number_in(tab.texts(css(".section text"))[0])).is_near(100.0 * (level - bed), 1.0)
}

test "on any even slope, the side view has the sheet's bank, and the deepest water behind it" {
  set_time_limit(120s)
  var rng = random.new(1)
  tab = open_card(slope_needing_450(), [usual_at(10, 10)])
  var pools = 0
  for _ in 0..60 {
    percent = rng.below([10, 30, 80][rng.below(3)])
    crescent = Crescent {
      ..usual_at(10, 12),
      radius: Metres.units(150 + rng.below(451)),
      bank_cm: 10 + rng.below(51),
      dug_cm: rng.below(2) * rng.below(21),
    }.turned([0, 0, 180, rng.below(360)][rng.below(4)])

    var plan = slope_needing_300(percent)
    plan.plant(crescent)
    tab.store(:local, "plan", json.encode(plan))
    expect_drawn_as_built(
      tab,
      crescent,
      -F64(percent) / 100.0 * F64(crescent.facing).to_radians().cos(),
    )
    pools += tab.count(css(".pool"))
  }

  expect pools >= 30
}
