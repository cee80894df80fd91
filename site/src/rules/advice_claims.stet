// What's proved of the advice. This is worded apart from the code, and shares none of its helpers.
part of advice

// The controls can follow all of it, from where they stood as the week ended.
pub proof fn advice_can_be_followed(week: Week, kind: Kind) {
  claim if week.controls is some(controls) and remedy(week, kind) is some(advice) {
    can_water_more = controls.watering != :often
    can_close = any vent: Vent { vent.outside_percent < controls.vent.outside_percent }
    match advice {
      :more_water => can_water_more
      :less_water => controls.watering != :none_at_all or week.was_watered_by_hand
      :more_shade => any shade: Shade { shade.light_percent < controls.shade.light_percent }
      :less_shade => any shade: Shade { shade.light_percent > controls.shade.light_percent }
      :more_air => any vent: Vent { vent.carbon > controls.vent.carbon }
      :warmer_nights | :less_draft => can_close
      :damper_nights => can_water_more and can_close
      :patience => true
    }
  }
}

// Only less light, or more carbon for the light to work on, eases a scorch, and a plant that
// breathes by day has carbon just when the sun is up.
pub proof fn advice_answers_the_trouble(week: Week, kind: Kind) {
  spec growth = week.growth(kind)
  claim if remedy(week, kind) is some(advice) {
    lacks_carbon = growth is :scorched | :stunted
    match advice {
      :more_water => growth == :parched or (lacks_carbon and week.thirsty_hours >= 12)
      :less_water => growth is :soggy | :floppy or (growth == :stunted and week.resting_hours >= 12)
      :more_shade => growth == :scorched
      :less_shade => growth == :stunted and week.dim_days >= 3
      :more_air => growth == :stunted and week.dry_hours < 12
      :damper_nights | :less_draft => lacks_carbon and week.dry_hours >= 12
      :warmer_nights => true  // Frost has an exact claim of its own, below.
      :patience => true
    }
  }
}

pub proof fn patience_never_replaces_a_cure(week: Week, kind: Kind) {
  spec growth = week.growth(kind)
  spec advice = remedy(week, kind)
  claim if growth == :parched {
    advice == (if week.controls?.watering != :often { Remedy.more_water } else { Remedy.patience })
  }

  claim if growth is :soggy | :floppy {
    is_watered = week.controls?.watering != :none_at_all or week.was_watered_by_hand
    advice == (if is_watered { Remedy.less_water } else { Remedy.patience })
  }

  claim if growth == :scorched and advice == :patience { week.controls?.shade == :linen }
  claim if growth is :scorched | :stunted and advice == :patience {
    week.controls is some(controls)
      and (week.thirsty_hours < 12 or controls.watering == :often)
      and (week.dry_hours < 12 or controls.vent == :shut)
      and (growth == :scorched or week.dim_days < 3 or controls.shade == :bare)
  }
}

// Whether any weather makes a night behind this window too cold for pores to open.
spec fn lets_frost_in(vent: Vent) -> Bool {
  any weather: Weather {
    air.air_at(0, weather, vent, :bare).celsius < pores.coldest_celsius
  }
}

// A week that doesn't know its window is taken to have been open to frost.
pub proof fn frost_is_blamed_just_when_let_in(week: Week, kind: Kind) {
  spec is_open_to_frost = if week.controls is some(controls) {
    lets_frost_in(controls.vent)
  } else {
    true
  }

  claim (remedy(week, kind) == :warmer_nights)
    == (week.growth(kind) is :scorched | :stunted and week.cold_hours >= 12 and is_open_to_frost)
}

pub proof fn a_wider_window_never_lets_the_frost_in(week: Week, kind: Kind) {
  claim if remedy(week, kind) == :more_air and week.cold_hours >= 12 {
    week.controls is some(controls) and any vent: Vent {
      vent.carbon > controls.vent.carbon and not lets_frost_in(vent)
    }
  }
}

// Once the window is shut, the week's frost has no say in its advice.
pub proof fn a_shut_window_forgets_frost(week: Week, kind: Kind) {
  require week.controls?.vent == :shut
  claim remedy(week, kind) == remedy(Week { ..week, cold_hours: 0 }, kind)
}
