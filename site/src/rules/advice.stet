// What a gardener could do about a bad week. What's proved of that advice is in
// advice_claims.stet.
import ./air { Shade, Vent, Weather }
import ./calendar { hours_a_night }
import ./carbon { carbon_per_sugar }
import ./kinds { Kind }
import ./pores
import ./record { Week }

part advice_claims

pub table Remedy | tip: Str {
  more_water     | "Water it more."
  less_water     | "Water it less."
  more_shade     | "Give it more shade."
  less_shade     | "Give it more light."
  more_air       | "Open the window wider."
  warmer_nights  | "Keep the frost out."
  damper_nights  | "More water, or less draft."
  less_draft     | "Keep the draft out."
  patience       | "It was still recovering."
}

// Trouble has to last as long as a night before it's blamed.
const telling_hours = 12

// Shade is blamed once this many of the week's seven days have ended with acid to spare.
const telling_dim_days = 3

// Water and acid carry over, so a week can suffer from care that has already been put right. Then
// the next cure is offered, or else patience.
pub fn remedy(week: Week, kind: Kind) -> Remedy? {
  claim (result is none) == (week.growth(kind) == :plump)

  if week.growth(kind) == :plump { return none }
  cures(week, kind).first_where(cure => has_room_for(cure, week)) else :patience
}

// What would have helped, with the likeliest first. A store that wasn't filled leads to both
// scorching and stunting, so its causes are looked for before the light's.
fn cures(week: Week, kind: Kind) -> List<Remedy> {
  match week.growth(kind) {
    :plump => []
    :parched => [:more_water]
    :floppy | :soggy => [:less_water]
    :scorched | :stunted if frost_after(week) == :let_in => [:warmer_nights]
    :scorched => for_dryness(week) + [:more_shade]
    :stunted => for_stunting(week, kind)
  }
}

// Where a week's frost stands, given the window that the week ended with.
type Frost = no_threat | only_just_kept_out | let_in

// Only a wide window lets frost in, so a shut one can still be set ajar. A week that doesn't know
// its window may have left it wide.
fn frost_after(week: Week) -> Frost {
  if week.cold_hours < telling_hours { return :no_threat }
  match week.controls?.vent else :wide {
    :shut => :no_threat
    :ajar => :only_just_kept_out
    :wide => :let_in
  }
}

fn for_dryness(week: Week) -> List<Remedy> {
  var found = List<Remedy>()
  if week.thirsty_hours >= telling_hours { found.push(:more_water) }
  if week.dry_hours >= telling_hours { found.extend([:damper_nights, :less_draft]) }
  found
}

fn for_stunting(week: Week, kind: Kind) -> List<Remedy> {
  var found = List<Remedy>()
  if week.resting_hours >= telling_hours { found.push(:less_water) }
  found.extend(for_dryness(week))
  if week.dim_days >= telling_dim_days { found.push(:less_shade) }

  // With nothing else to blame, it was short of air.
  lacks_air = found.is_empty() or is_window_too_narrow(week, kind)
  if lacks_air and is_safe_to_open_wider(week) { found.push(:more_air) }
  found
}

fn is_safe_to_open_wider(week: Week) -> Bool {
  frost_after(week) == :no_threat and week.dry_hours < telling_hours
}

// Whether seven whole nights of breathing would still fall short of the plant's goal.
fn is_window_too_narrow(week: Week, kind: Kind) -> Bool {
  controls = week.controls else return false
  7 * hours_a_night * controls.vent.carbon < carbon_per_sugar * kind.goal
}

fn has_room_for(cure: Remedy, week: Week) -> Bool {
  controls = week.controls else return true
  match cure {
    :more_water => controls.watering != :often
    :less_water => controls.watering != :none_at_all or week.was_watered_by_hand
    :more_shade => controls.shade != :linen
    :less_shade => controls.shade != :bare
    :more_air => controls.vent != :wide
    :less_draft => controls.vent != :shut
    :damper_nights => controls.watering != :often and controls.vent != :shut
    :warmer_nights | :patience => true
  }
}
