// Dug basins on level ground, where no direction is downhill.
import ./crescent { Crescent }
import ./grove { Grove }
import ./harvest { Harvest }
import ./slopes { dug, four_corners, usual_at }
import ./terrain { Terrain }

test "a dug basin on level ground is thirsty, with about 170 L, at every facing" {
  set_time_limit(120s)
  plan = four_corners(north: 0)
  terrain = Terrain(plan.plot, plan.readings)
  crescent = dug(usual_at(10, each(10, 15)), 10)
  for facing in 0..360 {
    grove = Grove(terrain, [Crescent { ..crescent, facing }])
    outcome = Harvest(grove, plan.weather, 60).outcomes[0]
    expect (facing, outcome.verdict, outcome.share.pooled) == (facing, :thirsty, 0)
    expect (outcome.share.held - 170).abs() <= 17
  }
}
