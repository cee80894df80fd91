// The words for what a plant did in an hour, or in a week.
import ./rules/air { Air, carbon_in_a_breath }
import ./rules/carbon { carbon_per_sugar }
import ./rules/kinds { Kind }
import ./rules/plant { Reading }
import ./rules/record { Week }

pub fn describe_hour(reading: Reading) -> Text {
  if reading.air.has_breath {
    "{about_pores(reading)} {about_breath(reading)}"
  } else if reading.air.light == 0 {
    about_pores(reading)
  } else {
    "{about_pores(reading)} {about_light(reading)}"
  }
}

fn about_pores(reading: Reading) -> Text {
  cost = reading.water_lost.with_noun("drop", "drops")
  match reading.pores {
    :night_breathing if reading.stored == 0 =>
      "The store is full, so open pores gain nothing, and cost {cost} of water."
    :night_breathing => "Its pores are open in the dark. It stored {reading.stored} carbon as acid, for {cost} of water."
    :day_breathing => "With water to spare, it breathes by day, which cost {cost}."
    :shut_for_the_day => "Its pores are shut against the day."
    :shut_for_the_night => "With water to spare, it stores nothing, and waits to breathe by day."
    :too_thirsty => "It's too thirsty to open its pores."
    :too_cold => "The air is too cold, so its pores stay shut."
    :too_dry => "The air is too dry to risk on this much water, so its pores stay shut."
  }
}

// The window's carbon would have come anyway, so the breath is credited only with the rest.
fn about_breath(reading: Reading) -> Text {
  if not reading.pores.is_open { return "Your breath couldn't get in." }
  gained = reading.stored - (reading.air.carbon - carbon_in_a_breath)
  if gained <= 0 { return "There was no room for your breath." }
  if gained == carbon_in_a_breath { return "Your breath brought {gained} of that carbon." }
  "Only {gained} of your breath's {carbon_in_a_breath} would fit."
}

fn about_light(reading: Reading) -> Text {
  harvest = reading.harvest
  used = harvest.carbon_used()
  if used == 0 {
    return if reading.glare > 0 {
      "The store is empty, and the sun is burning it."
    } else {
      "The store is empty, but it can bear this light."
    }
  }

  source = if harvest.from_air == 0 {
    "the store"
  } else if harvest.from_store == 0 {
    "the air"
  } else {
    "the store and the air"
  }

  made = if harvest.sugar > 0 { ", and finished {harvest.sugar} sugar" } else { "" }
  burn = if reading.glare > 0 { " The rest burned." } else { "" }
  "Light took {used} carbon from {source}{made}.{burn}"
}

table dryness_word(dryness: Int) -> Str {
  ..=2  => "damp"
  3..=4 => "mild"
  5..=6 => "dry"
  else  => "very dry"
}

pub fn describe_air(air: Air) -> Text { "{air.celsius}°C, {dryness_word(air.dryness)} air" }

pub fn describe_week(week: Week, kind: Kind) -> Text {
  sugar = "{week.sugar} sugar, of the {kind.goal} that it needs"
  match week.growth(kind) {
    :plump => {
      by_day = if week.day_carbon > 0 { ", took {week.day_carbon} by day," } else { "" }
      "It stored {week.night_carbon} carbon by night{by_day} and made {sugar}.{about_leftovers(week)}"
    }
    :stunted => "It made {sugar}.{about_nights(week)}"
    :scorched =>
      "The sun kept shining after its store ran out, and burned the tips.{about_nights(week)}"
    :floppy => "It took {week.day_carbon} carbon by day and {week.night_carbon} by night. That made {week.sugar} sugar, but long, weak leaves.{about_leftovers(week)}"
    :soggy => "Its roots sat in sodden soil for {week.sodden_hours} hours."
    :parched =>
      "It was too thirsty to breathe for {week.thirsty_hours} hours, and its leaves shriveled."
  }
}

// The store isn't emptied between weeks, so a week's sugar can outrun the carbon that it took in.
fn about_leftovers(week: Week) -> Text {
  used = carbon_per_sugar * week.sugar - week.night_carbon - week.day_carbon
  if used > 0 { " It also used {used} carbon left over from earlier." } else { "" }
}

fn about_nights(week: Week) -> Text {
  var causes = List<Text>()
  if week.cold_hours > 0 { causes.push("frost for {hours(week.cold_hours)}") }
  if week.dry_hours > 0 { causes.push("dry night air for {hours(week.dry_hours)}") }
  if week.thirsty_hours > 0 { causes.push("thirst for {hours(week.thirsty_hours)}") }
  if week.resting_hours > 0 {
    causes.push("a turn to day breathing for {hours(week.resting_hours)}")
  }

  if causes.is_empty() { return "" }
  " Its pores were shut by {causes.join(", and by ")}."
}

fn hours(count: Int) -> Text { count.with_noun("hour", "hours") }

expect describe_week(Week { day_carbon: 300, night_carbon: 60, sugar: 58 }, :tippler)
  == "It took 300 carbon by day and 60 by night. That made 58 sugar, but long, weak leaves."

expect describe_week(Week { cold_hours: 84 }, :moonjar)
  == "It made 0 sugar, of the 49 that it needs. Its pores were shut by frost for 84 hours."

expect describe_week(Week { sodden_hours: 120 }, :moonjar)
  == "Its roots sat in sodden soil for 120 hours."

expect describe_week(Week { thirsty_hours: 50 }, :moonjar)
  == "It was too thirsty to breathe for 50 hours, and its leaves shriveled."

expect describe_week(Week { glare: 60, dry_hours: 30, thirsty_hours: 1 }, :moonjar).ends_with(
  "burned the tips. Its pores were shut by dry night air for 30 hours, and by thirst for 1 hour."
)
