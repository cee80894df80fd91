// The words for what a plant did in an hour.
import ./rules/air { Air }
import ./rules/plant { Reading }

pub fn describe_hour(reading: Reading) -> Text {
  if reading.air.light == 0 {
    about_pores(reading)
  } else {
    "{about_pores(reading)} {about_light(reading)}"
  }
}

fn about_pores(reading: Reading) -> Text {
  cost = reading.water_lost.with_noun("drop", "drops")
  match reading.pores {
    :night_breathing if reading.stored == 0 =>
      "The store is full, so open pores gain nothing, and cost {cost} of water."
    :night_breathing => "Its pores are open in the dark. It stored {reading.stored} carbon as acid, for {cost} of water."
    :day_breathing => "With water to spare, it breathes by day, which cost {cost}."
    :shut_for_the_day => "Its pores are shut against the day."
    :shut_for_the_night => "With water to spare, it stores nothing, and waits to breathe by day."
    :too_thirsty => "It's too thirsty to open its pores."
    :too_cold => "The air is too cold, so its pores stay shut."
    :too_dry => "The air is too dry to risk on this much water, so its pores stay shut."
  }
}

fn about_light(reading: Reading) -> Text {
  harvest = reading.harvest
  used = harvest.from_store + harvest.from_air
  if used == 0 {
    return if reading.glare > 0 {
      "The store is empty, and the sun is burning it."
    } else {
      "The store is empty, but it can bear this light."
    }
  }

  source = if harvest.from_air == 0 {
    "the store"
  } else if harvest.from_store == 0 {
    "the air"
  } else {
    "the store and the air"
  }

  made = if harvest.sugar > 0 { ", and finished {harvest.sugar} sugar" } else { "" }
  "Light took {used} carbon from {source}{made}."
}

table dryness_word(dryness: Int) -> Str {
  ..=2  => "damp"
  3..=4 => "fresh"
  5..=6 => "dry"
  else  => "very dry"
}

pub fn describe_air(air: Air) -> Text { "{air.celsius}°C, {dryness_word(air.dryness)} air" }
