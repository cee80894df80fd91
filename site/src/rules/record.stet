// What a week was like for a plant, and the kind of leaves that it grows because of that.
import json { Json }
import ./air { Shade, Vent }
import ./kinds { Kind }
import ./watering { Watering }

pub table Growth | title: Str {
  plump          | "Plump"
  stunted        | "Stunted"
  scorched       | "Scorched"
  floppy         | "Floppy"
  soggy          | "Soggy"
  parched        | "Parched"
}

// All that the gardener has set for one plant.
pub data Controls { watering: Watering, shade: Shade, vent: Vent }

pub Controls is Json

pub data Week {
  sugar: Int = 0,
  night_carbon: Int = 0,
  day_carbon: Int = 0,
  // Light that found no carbon to work on, beyond what the leaf can bear.
  glare: Int = 0,
  thirsty_hours: Int = 0,
  sodden_hours: Int = 0,
  // Hours of the night when the pores stayed shut: because the air was too cold or too dry, or
  // because the plant had turned to breathing by day.
  cold_hours: Int = 0,
  dry_hours: Int = 0,
  resting_hours: Int = 0,
  // Days that ended with a sugar's worth of acid still in the store.
  dim_days: Int = 0,
  was_watered_by_hand: Bool = false,
  // How the controls stood as the week ended. A week that an older page saved has none.
  controls: Controls? = none,
}

pub Week is Json

pub spec fn Week.breathed(self) -> Int { @night_carbon + @day_carbon }

// This is below zero for a week that lived on what earlier ones had stored.
pub spec fn Week.unspent(self) -> Int { @breathed() - 6 * @sugar }

// The most carbon that a plant can take in. No air offers more than the room's 8 an hour, apart
// from the 6 that a breath adds.
pub spec fn most_carbon(hours: Int, breaths: Int) -> Int { 8 * hours + 6 * breaths }

// Whether these tallies could have been run up in so many hours, with a breath in each night that
// has begun. No air has more than 15 units of light, which can finish 3 sugars.
pub spec fn Week.fits_in(self, hours: Int) -> Bool {
  0 <= @night_carbon
    and 0 <= @day_carbon
    and @breathed() <= most_carbon(hours, (hours + 23) / 24)
    and 0 <= @sugar <= 3 * hours
    and 0 <= @glare <= 15 * hours
    and 0 <= @thirsty_hours <= hours
    and 0 <= @sodden_hours <= hours
    and 0 <= @cold_hours <= hours
    and 0 <= @dry_hours <= hours
    and 0 <= @resting_hours <= hours
    and 0 <= 24 * @dim_days <= hours
}

pub const parching_hours = 36
pub const rotting_hours = 100
pub const scorching_glare = 40

// A week can go wrong in several ways. The leaves show the cause that comes first, since thirst,
// for one, also leads to glare and to too little sugar.
pub fn Week.growth(self, kind: Kind) -> Growth {
  spec is_well_watered = @thirsty_hours < 36 and @sodden_hours < 100
  spec is_firm = @day_carbon == 0 or 3 * @day_carbon < @day_carbon + @night_carbon
  claim (result == :plump) == (is_well_watered and is_firm and @glare < 40 and @sugar >= kind.goal)
  claim (result == :stunted) == (is_well_watered and is_firm and @glare < 40 and @sugar < kind.goal)
  claim (result == :scorched) == (is_well_watered and is_firm and @glare >= 40)
  claim (result == :soggy) == (@thirsty_hours < 36 and is_firm and @sodden_hours >= 100)
  claim (result == :floppy) == (@thirsty_hours < 36 and not is_firm)
  claim (result == :parched) == (@thirsty_hours >= 36)
  claim never panics

  if @thirsty_hours >= parching_hours { return :parched }
  if @day_carbon != 0 and @day_carbon >= @night_carbon.ceil_div(2) { return :floppy }
  if @sodden_hours >= rotting_hours { return :soggy }
  if @glare >= scorching_glare { return :scorched }
  if @sugar < kind.goal { :stunted } else { :plump }
}
