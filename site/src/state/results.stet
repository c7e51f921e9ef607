// What follows from the plan. Each stage reads only its own part of it, so moving a crescent
// doesn't fit the ground again, and changing the storm doesn't rebuild the banks.
import ../grove/grove { Grove }
import ../grove/harvest { Harvest }
import ../grove/survey { Survey }
import ../grove/terrain { Terrain }
import ./document

pub live plot = document.current.plot
pub live weather = document.current.weather
live readings = document.current.readings
pub live crescents = document.current.crescents

pub live survey = Survey(@readings)
pub live terrain = Terrain(@plot, @readings)
pub live grove = Grove(@terrain, @crescents)
pub live harvest = Harvest(@grove, @weather, @weather.storm.minutes)
