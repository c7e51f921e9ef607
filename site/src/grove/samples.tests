import ./harvest { Harvest }
import ./slopes { grove_of }
import ./stakes

// The example is levelled afresh each time that it's opened, so a change there could move its pegs.
test "the example opens with the facings, litres, verdicts and earth that it has always had" {
  plan = example()
  grove = grove_of(plan)
  Harvest { outcomes, account, .. } = Harvest(grove, plan.weather, 60)
  expect account.at_trees == 8_580
  expect plan.crescents.map(it => Int(it.facing))
    == [178, 166, 159, 182, 198, 181, 154, 163, 201, 187, 190, 152, 166, 199]
  expect outcomes.map(it => it.share.held)
    == [549, 530, 646, 597, 679, 410, 729, 855, 319, 669, 142, 751, 909, 797]
  expect outcomes.filter(it => it.verdict != :watered).map(it => "{it.id} {it.verdict.name}")
    == ["6 starved", "9 starved", "11 shallow"]
  expect plan.crescents.all(it => it.dug_cm == 0)
  expect stakes.total_earth(plan.crescents) == 18.20
}
