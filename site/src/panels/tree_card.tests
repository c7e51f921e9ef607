import test_tabs { BrowserTab, css }
import ../grove/crescent { Crescent }
import ../grove/plot { Plot }
import ../grove/slopes { plane, slope_needing_450, small_at, usual_at }
import ../map/shapes { encloses }
import ../pages { Litres, drawn, figure, litres_on_card, number_in, open_card, open_slope }

with test_tabs

fn advice_for(tab: BrowserTab, id: Int) -> List<Text> {
  tab.focus(css(`.tree[data-tree="` + "{id}" + `"]`))
  tab.texts(css(".advice, .panel .alert"))
}

test "a lone tree's figures are those worked out by hand" {
  tab = open_slope([small_at(10, 11)])
  expect advice_for(tab, 1) == ["It has the 300 L that it needs."]
  Litres { runoff, from_above, held, spilled, .. } = litres_on_card(tab)

  // 14 mm run off 46.3 m², or 46.5 in whole patches, and the basin has room for 337 litres.
  expect (runoff - 648).abs() < 10
    and from_above == 0
    and (held - 337).abs() < 10
    and spilled == runoff - held
  expect tab.texts(css(".figures dt")) == [
    "Runoff from its 47 m²",
    "Overflow from above",
    "Held, of {held} L at most",
    "Spilled off the plot",
    "Earth to move",
  ]
  expect figure(tab, "Earth") == "0.79 m³"
}

test "one tree's spill is the next one's overflow from above" {
  tab = open_slope([small_at(10, 10).turned(15), small_at(12.5, 15)])

  // The tips are 4 m apart, and so 4 × sin 15° apart down a slope of one in ten.
  expect advice_for(tab, 1)[0].ends_with("One tip is 10 cm below the other, so level them.")
  expect tab.is_visible("Spilled to tree 2")
  spilled = litres_on_card(tab).spilled
  _ = advice_for(tab, 2)
  expect (litres_on_card(tab).from_above - spilled).abs() <= 1 and spilled > 400
}

test "a lone tree has no overflow from above, even if a puddle spills into its basin" {
  tab = open_card(plane(Plot { width: 16, length: 17 }, 0, -0.66, 0.38), [
    Crescent { ..small_at(7.66, 13.81), facing: 142, radius: 5.06, bank_cm: 42 },
  ])
  (above, hollow) = ("Overflow from above", "From a hollow or shared pond")
  expect tab.texts(css(".figures dt"))[1..3] == [above, hollow]
  [runoff, from_above, pooled, held, spilled] = ["Runoff", above, hollow, "Held", "Spilled"].map(
    it => number_in(figure(tab, it))
  ) else panic("it has five figures")
  expect from_above == 0 and pooled > 0 and runoff + pooled == held + spilled
}

test "a starved tree names the one above, and the ground that it takes is hatched" {
  tab = open_slope([Crescent { ..small_at(10, 10), radius: 4, bank_cm: 50 }, small_at(10, 15)])
  said = advice_for(tab, 2)

  // Alone it would have 62.3 m², or 62.5 in whole patches, and 15 m² of that are left to it.
  short = 300 - litres_on_card(tab).held
  expect said == [
    "It's {short} L short, since the hatched 48 m² above it are cut off by tree 1. Try Share water, or move it below a gap.",
  ]
  lost = drawn(tab, ".lost")
  expect encloses(lost, 10.0, 3.0)
    and not encloses(lost, 7.0, 3.0)
    and not encloses(lost, 10.0, 13.5)
}

test "the card warns of a bank that's overtopped, overlapped or over the edge" {
  tab = open_slope([small_at(3, 10), small_at(6, 7), small_at(19, 10).turned(180)], percent: 20)
  expect advice_for(tab, 1)[1..]
    == ["When it's full, it spills over the bank and may cut through it. Raise the bank."]
  expect advice_for(tab, 3) == [
    "It's 300 L short, and its basin can only hold 0 L. It faces uphill, so turn it round.",
    "Its bank crosses the edge of the plot.",
  ]
  tab.type("East (m)", "2.5")
  tab.press("enter")
  expect tab.is_visible("It overlaps the crescent of tree 1.")
}

test "on level ground, the card says why nothing is held" {
  tab = open_slope([small_at(10, 10)], percent: 0)
  expect advice_for(tab, 1)[0].ends_with(
    "The ground is level here, so water runs out between the tips. To hold more, dig the floor."
  )
}

test "on level ground, the widest crescent is only told to dig" {
  tab = open_card(slope_needing_450(north: 0), [Crescent { ..usual_at(10, 14), radius: 6 }])
  expect tab.texts(css(".advice")) == [
    "It's 450 L short, and its basin can only hold 0 L. The ground is level here, so water runs out between the tips. To hold more, dig the floor.",
  ]
}

test "the side view has the pond as deep as the ground falls from the tips to the bank" {
  // The bank's foot is 2.57 m below the tips, on a slope of one in ten.
  tab = open_slope([Crescent { ..small_at(10, 17), radius: 3, bank_cm: 35 }])
  _ = advice_for(tab, 1)
  expect tab.texts(css(".section text")) == ["26 cm deep"]

  // The view runs from 1.2 m above the tips to 3.9 m below, so the shore is 79 pixels in.
  expect shapes.rings_of(drawn(tab, ".pool"))[0][0].x.is_near(79.0, 5.0)
  tab.type("Minute of the storm", "5")
  expect tab.count(css(".pool")) == 0
}

test "a basin that's half full still gives all that it could hold" {
  tab = open_slope([small_at(10, 3)])
  said = advice_for(tab, 1)
  Litres { runoff, from_above, held, at_most, spilled, .. } = litres_on_card(tab)
  expect said
    == ["It's {300 - held} L short. Too little runs off the ground above it in this storm."]

  // 14 mm run off 14.3 m², give or take a few patches along the curve, into room for 337 litres.
  expect (held - 200).abs() <= 3 and (runoff, from_above, spilled) == (held, 0, 0)
  expect (at_most - 337).abs() < 10
}
