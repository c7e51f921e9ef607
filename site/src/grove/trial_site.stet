// The ground where Share water tries one bank in many forms, with its neighbours laid just once.
import ../water/surface { Height }
import ./bank { Bank }
import ./built_ground { Ground }
import ./earthwork { Earthwork }
import ./terrain { Terrain }

pub type Site { terrain: read Terrain, ground: Ground }

pub fn Site.new(terrain: Terrain, works: [Earthwork], is_neighbour: fn(Bank) -> Bool) -> Site {
  from terrain

  var ground = Ground(terrain)
  for work in works {
    if is_neighbour(work.bank) { ground.lay(work) }
  }

  Site { terrain, ground }
}

// The neighbours' outlets aren't cut, so this is only good for comparing one form with another.
pub fn Site.heights_with(self, bank: Bank) -> List<Height> {
  work = Earthwork(@terrain, bank)
  var ground = copy @ground
  ground.lay(work)
  ground.cut_outlet(work)
  ground.close_level_gaps(work)
  ground.into_heights()
}
