// A plant's water, which goes from the can to the soil, up into the leaves and out to the air.
import json { Json }
import ./pores { Reserve, full_reserve }

pub const full_pot = 600
pub const canful = 400

// Roots suffer for as long as the soil holds this many drops.
pub const sodden = 200

pub type Soil = Int where 0 <= it <= full_pot

pub data Water { soil: Soil, reserve: Reserve }

pub Water is Json

pub fn Water.is_sodden(self) -> Bool { @soil >= sodden }

// What the pot can't hold drains away.
pub fn Water.pour(edit self) { @soil = min(@soil + canful, full_pot) }

// The leaves lose `lost` drops, and the roots make up what they can. Emptier leaves draw harder.
pub fn Water.pass_hour(edit self, lost: Size) {
  // The leaves gain only what the soil gives up.
  claim @soil <= old @soil and @soil + @reserve <= old @soil + old @reserve

  @reserve = max(@reserve - lost, 0)
  drawn = min(@soil, (full_reserve - @reserve) / 50)
  @reserve += drawn
  evaporated = 1 + @soil / 100
  @soil = max(@soil - drawn - evaporated, 0)
}

test "a second canful overflows the pot" {
  var water = Water { soil: 0, reserve: 500 }
  water.pour()
  expect water == Water { soil: 400, reserve: 500 }
  water.pour()
  expect water.soil == 600
}

test "roots refill the leaves until the soil is dry" {
  var water = Water { soil: 15, reserve: 504 }
  water.pass_hour(4)
  expect water == Water { soil: 4, reserve: 510 }
  water.pass_hour(4)
  expect water == Water { soil: 0, reserve: 510 }
}
