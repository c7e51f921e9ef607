// What a storm leaves each tree, in litres, and whether that's enough.
import ../water/flood { Flood }
import ../water/storm { Ledger }
import ../water/surface { Height, plot_size_is_its_area }
import ./crescent { Id }
import ./grid { Grid }
import ./grove { Grove, Tree }
import ./hillside { Hillside, Place }
import ./plan { Weather }
import ./watering { Watering }

pub type Verdict = watered | starved | thirsty | shallow

// `caught` came from the tree's own ground, and `received` overflowed from other trees. `pooled` is
// any other water that it has had: a hollow's overflow, or some of a pond that it shares.
pub data Share { caught: Int, received: Int, pooled: Int, held: Int, spilled: Int }

pub spec fn Share.adds_up(self) -> Bool { @caught + @received + @pooled == @held + @spilled }

// No figure is negative, or out by as much as a litre.
spec fn Share.stands_for(
  self,
  grid: Grid,
  caught: Int,
  received: Int,
  held: Int,
  over_rims: Int,
) -> Bool {
  unexplained = held + over_rims - caught - received
  grid.is_nearest(@caught, caught)
    and grid.is_nearest(@held, held)
    and grid.is_near(@received, received)
    and grid.is_near(@pooled, max(0, unexplained))
    and grid.is_near(@spilled, over_rims + max(0, -unexplained))
    and @caught >= 0
    and @received >= 0
    and @pooled >= 0
    and @held >= 0
    and @spilled >= 0
}

pub data Outcome { key id: Id, share: Share, capacity: Int, spills_to: Place?, verdict: Verdict }

spec fn Outcome.is_true_of(
  self,
  tree: Tree,
  grid: Grid,
  watering: Watering,
  runoff: Int,
  need: Int,
) -> Bool {
  caught = runoff * tree.catchment.size
  received = min(watering.sent_to(@id), watering.landed_in(@id))
  held = watering.held.get(:tree(@id)) else 0
  taken = runoff * tree.rivals.sum(it => it.patches.size)
  to_blame = need - @share.held + @share.received + @share.pooled
  @id == tree.crescent.id
    and @share.stands_for(grid, caught, received, held, watering.spilled_from(@id))
    and (@verdict == :watered) == (@share.held >= need)
    and (@verdict == :shallow) == (max(@share.held, @capacity) < need)
    and (if @verdict == :starved { taken > grid.in_volume(to_blame - 1) })
    and (if @verdict == :thirsty { taken < grid.in_volume(to_blame) })
    // There's no overflow from above unless another tree spills toward this one.
    and (@share.received == 0 or watering.is_below_another(@id))
}

// The ledger in litres.
pub data Account { rain: Int, soaked: Int, at_trees: Int, in_hollows: Int, ran_off: Int }

pub spec fn Account.adds_up(self) -> Bool { @rain == @soaked + @at_trees + @in_hollows + @ran_off }

// No heading is negative, or out by as much as a litre.
spec fn Account.stands_for(self, grid: Grid, rain: Int, soaked: Int, watering: Watering) -> Bool {
  at_trees =
    watering.held.entry_list().sum(entry => if entry.key is :tree(_) { entry.value } else { 0 })
  in_hollows = watering.held.get(:hollow) else 0
  grid.is_nearest(@rain, rain)
    and grid.is_nearest(@soaked, soaked)
    and grid.is_near(@at_trees, at_trees)
    and grid.is_near(@in_hollows, in_hollows)
    and grid.is_near(@ran_off, rain - soaked - at_trees - in_hollows)
    and @soaked >= 0
    and @at_trees >= 0
    and @in_hollows >= 0
    and @ran_off >= 0
}

// `outcomes` is in the same order as the grove's trees.
pub data Harvest { watering: Watering, outcomes: List<Outcome>, account: Account }

pub fn Harvest.new(grove: Grove, weather: Weather, minute: Int) -> Harvest {
  claim result.account.adds_up() and every outcome in result.outcomes { outcome.share.adds_up() }

  spec storm = weather.storm
  spec patches = grove.hillside.drainage.surface.plot_size()
  claim result.account.stands_for(
    grove.hillside.grid,
    storm.rain(minute) * patches,
    storm.soaked(weather.soil, minute) * patches,
    result.watering,
  )

  // A millimetre on a square metre is a litre.
  claim if minute >= storm.minutes {
    result.account.rain == storm.mm * grove.hillside.plot.width * grove.hillside.plot.length
  }

  // The ponds and spills are those of this storm's water, once it has found its way down.
  spec runoff = storm.rain(minute) - storm.soaked(weather.soil, minute)
  claim any flood: Flood {
    flood.follows(grove.hillside.drainage.end)
      and flood.is_routed(runoff)
      and result.watering.describes(grove.hillside, flood)
  }

  claim result.outcomes.size == grove.trees.size
  claim every i, tree in grove.trees {
    result.outcomes[i].is_true_of(tree, grove.hillside.grid, result.watering, runoff, weather.need)
  }

  proof rain_on_the_plot(grove.hillside, storm.mm)
  grid = grove.hillside.grid
  after = weather.storm.fall_on(grove.hillside.dry, weather.soil, minute)
  watering = Watering(grove.hillside, after.flood)
  outcomes = grove.trees.map(tree => outcome_of(grid, tree, watering, after.runoff, weather.need))
  Harvest { account: to_account(grid, after.ledger, watering), watering, outcomes }
}

pub fn Harvest.count(self, verdict: Verdict) -> Int { @outcomes.count(it => it.verdict == verdict) }

fn outcome_of(grid: Grid, tree: Tree, watering: Watering, runoff: Height, need: Int) -> Outcome {
  proved require runoff >= 0 and every _, volume in watering.held { volume >= 0 }
  proved require every spill in watering.spills { spill.volume > 0 }
  claim result.share.adds_up() and result.is_true_of(tree, grid, watering, runoff, need)

  id = tree.crescent.id
  spills = watering.spills_from(id)
  (caught, received) = (runoff * tree.catchment.size, watering.overflow_to(id))
  share = to_share(grid, caught, received, watering.held_at(:tree(id)), spills.sum(it => it.volume))

  // A pond that's spilling is full, even in a hollow that a deluge would drown more deeply.
  is_brimming = spills.any(it => it.rim.height == watering.levels.get(id))
  capacity = if is_brimming { share.held } else { grid.litres(tree.capacity) }
  verdict = judge(share.held, capacity, lost_to_rivals(grid, tree, runoff, share), need)
  Outcome { id, share, capacity, spills_to: spills.first()?.to, verdict }
}

// What the trees above took from this one, less what they've passed back down to it.
fn lost_to_rivals(grid: Grid, tree: Tree, runoff: Height, share: Share) -> Int {
  grid.litres(runoff * tree.rivals.sum(it => it.patches.size)) - share.received - share.pooled
}

fn judge(held: Int, capacity: Int, lost: Int, need: Int) -> Verdict {
  claim (result == :watered) == (held >= need)
  claim (result == :shallow) == (held < need and capacity < need)

  // The trees above are blamed only if what they kept would have been enough, and would have
  // fitted.
  claim (result == :starved) == (held < need <= min(held + lost, capacity))

  if held >= need { return :watered }
  if capacity < need { return :shallow }
  if held + lost >= need { :starved } else { :thirsty }
}

// Trees that share a pond pass water to each other over no rim, so what else came in or went out is
// whatever makes the books balance.
fn to_share(grid: Grid, caught: Int, received: Int, held: Int, over_rims: Int) -> Share {
  proved require caught >= 0 and received >= 0 and held >= 0 and over_rims >= 0
  claim result.adds_up() and result.stands_for(grid, caught, received, held, over_rims)

  total = grid.litres(max(caught + received, held + over_rims))
  (own, with_overflow, kept) =
    (grid.litres(caught), grid.litres(caught + received), grid.litres(held))
  Share {
    caught: own,
    received: with_overflow - own,
    pooled: total - with_overflow,
    held: kept,
    spilled: total - kept,
  }
}

// Rounding the running totals, and not each part, makes the litres add up as the volumes do.
fn to_account(grid: Grid, ledger: Ledger, watering: Watering) -> Account {
  proved require watering.held.values().sum() == ledger.held and not watering.held.has(:off_plot)
  proved require every _, volume in watering.held { volume >= 0 }
  claim result.adds_up() and result.stands_for(grid, ledger.rain, ledger.soaked, watering)

  in_hollows = watering.held_at(:hollow)
  soaked = grid.litres(ledger.soaked)
  with_trees = grid.litres(ledger.soaked + ledger.held - in_hollows)
  stayed = grid.litres(ledger.soaked + ledger.held)
  all = grid.litres(ledger.soaked + ledger.held + ledger.ran_off)
  Account {
    rain: grid.litres(ledger.rain),
    soaked,
    at_trees: with_trees - soaked,
    in_hollows: stayed - with_trees,
    ran_off: all - stayed,
  }
}

proof fn rain_on_the_plot(hillside: Hillside, mm: Int) {
  claim mm * 1000 * hillside.drainage.surface.plot_size()
    == hillside.grid.in_volume(mm * hillside.plot.width * hillside.plot.length)

  plot_size_is_its_area(hillside.drainage.surface, hillside.grid.rows)
}
