// How a plant decides whether to open its pores.
import json { Json }
import ./air { Air }
import ./kinds { Kind }

pub const full_reserve = 1000

// The water in a plant's leaves, in drops.
pub type Reserve = Int where 0 <= it <= full_reserve

// Below this, a plant keeps its pores shut whatever the air is like.
pub const thirst = 200

pub const coldest_celsius = 5

// What the pores are doing, and why.
pub table Pores      | is_open: Bool {
  night_breathing    | true
  day_breathing      | true
  shut_for_the_day   | false
  shut_for_the_night | false
  too_thirsty        | false
  too_cold           | false
  too_dry            | false
}

pub Pores is Json

// A plant is told nothing but its own reserve and the air: not the time, and not what the gardener
// has set.
pub fn decide(kind: Kind, reserve: Reserve, air: Air) -> Pores {
  spec has_plenty = kind.plenty is some(plenty) and reserve >= plenty
  spec is_safe = reserve >= 200 and air.celsius >= 5 and 100 * air.dryness <= reserve + 100
  claim (result == :night_breathing) == (is_safe and air.light == 0 and not has_plenty)
  claim (result == :day_breathing) == (is_safe and air.light > 0 and has_plenty)
  claim result.is_open == (is_safe and (air.light > 0) == has_plenty)

  // The reason that's given for shut pores, which the week's tallies count, is the true one.
  spec is_due_to_open = reserve >= 200 and (air.light > 0) == has_plenty
  claim (result == :too_thirsty) == (reserve < 200)
  claim (result == :shut_for_the_night) == (reserve >= 200 and air.light == 0 and has_plenty)
  claim (result == :too_cold) == (is_due_to_open and air.celsius < 5)
  claim (result == :too_dry) == (is_due_to_open and air.celsius >= 5 and not is_safe)

  // Opening its pores never costs a plant the last tenth of its water.
  claim if result.is_open { reserve - water_lost(result, air) >= 100 }

  is_light = air.light > 0
  breathes_by_day = is_plentiful(kind, reserve)
  if reserve < thirst { return :too_thirsty }
  if is_light and not breathes_by_day { return :shut_for_the_day }
  if breathes_by_day and not is_light { return :shut_for_the_night }
  if air.celsius < coldest_celsius { return :too_cold }
  if air.dryness > bearable_dryness(reserve) { return :too_dry }
  if is_light { :day_breathing } else { :night_breathing }
}

fn is_plentiful(kind: Kind, reserve: Reserve) -> Bool {
  kind.plenty is some(plenty) and reserve >= plenty
}

// The more water a plant has, the drier the air that it will risk.
fn bearable_dryness(reserve: Reserve) -> Int { reserve / 100 + 1 }

// The drops that a plant loses in an hour. Its skin leaks a little even with the pores shut, and
// sunlit air draws more through them than night air does.
pub fn water_lost(pores: Pores, air: Air) -> Size {
  through_skin = 1 + air.dryness / 6
  match pores {
    :night_breathing => through_skin + air.dryness
    :day_breathing => through_skin + air.dryness + air.light / 2
    else => through_skin
  }
}
