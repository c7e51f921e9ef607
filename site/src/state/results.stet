// What follows from the plan. Each stage reads only its own part of it, so moving a crescent
// doesn't fit the ground again, and changing the storm doesn't rebuild the banks.
import ../grove/terrain { Terrain }
import ./document

pub live plot = document.plan.plot
live readings = document.plan.readings

pub live terrain = Terrain(@plot, @readings)
