// What a gardener could have done about a bad week.
import ./kinds { Kind }
import ./record { Week }

pub table Remedy | tip: Str {
  more_water     | "Water it more."
  less_water     | "Water it less."
  more_shade     | "Give it more shade."
  less_shade     | "Give it more light."
  more_air       | "Open the window wider."
  warmer_nights  | "Keep the frost out."
  damper_nights  | "More water, or less draft."
}

// Trouble has to last as long as a night before it's blamed.
const telling_hours = 12

pub fn remedy(week: Week, kind: Kind) -> Remedy? {
  claim (result is none) == (week.growth(kind) == :plump)

  // Advice never makes the trouble worse.
  claim if week.growth(kind) is :soggy | :floppy { result == :less_water }
  claim if week.growth(kind) == :scorched { result != :less_shade }

  match week.growth(kind) {
    :plump => none
    :parched => :more_water
    :floppy | :soggy => :less_water
    :scorched => for_missed_nights(week) else :more_shade
    :stunted =>
      for_missed_nights(week) else (if week.dim_days >= 3 { :less_shade } else { :more_air })
  }
}

// A store that wasn't filled leads to both scorching and stunting, so that's looked for first.
fn for_missed_nights(week: Week) -> Remedy? {
  if week.cold_hours >= telling_hours { return :warmer_nights }
  if week.resting_hours >= telling_hours { return :less_water }
  if week.thirsty_hours >= telling_hours { return :more_water }
  if week.dry_hours >= telling_hours { return :damper_nights }
  none
}
