// Which saved gardens open, and which are refused.
import json
import ./calendar
import ./carbon { Harvest }
import ./garden { Garden, first_forecast, shuffled_forecast }
import ./garden_helpers { Step, garden_at, take_step }
import ./kinds { Kind }
import ./plant { Reading }
import ./pot { Care }
import ./record { Week }

test "whatever a gardener does, the saved garden opens as it was" (seed: Int, steps: List<Step>) {
  var garden = Garden(shuffled_forecast(seed))
  for step in steps {
    take_step(edit garden, step)
    expect json.try_decode<Garden>(json.encode(garden)) == garden
  }
}

test "a garden still opens after a week's first hour has had a breath and a wide window" {
  var garden = garden_at(168)
  garden.set_vent(:wide)
  garden.breathe_on(:moonjar)
  for _ in 0..7 {
    garden.pass_hour()
    _ = garden.try_week()
    expect json.try_decode<Garden>(json.encode(garden)) == garden
  }

  expect garden.pot(:moonjar).plant.this_week.night_carbon == 7 * 7 + 6
}

test "a season with every breath given opens as it was at each dusk and each hour after" {
  var garden = Garden(first_forecast)
  garden.set_vent(:wide)
  while not garden.is_over() {
    for kind in Kind.all { garden.breathe_on(kind) }
    garden.pass_hour()
    if garden.hour % 24 <= 1 {
      expect json.try_decode<Garden>(json.encode(garden)) == garden
    }
  }

  // It was offered one in every hour, and the last two nights each had just the first.
  for pot in garden.pots {
    expect List.filled_by(48, i => i).filter(i => pot.recent[i].air.has_breath) == [0, 24]
  }
}

test "a garden that was saved before there were trials has eight" {
  garden = garden_at(200)
  older = json.encode(garden).replace(`,"trials_used":0,"strayed":[]`, "")
  expect not older.contains("trial") and not older.contains("strayed")
  expect json.try_decode<Garden>(older) == garden and garden.trials_left() == 8
}

test "a garden that was saved before there were breaths has all of tonight's to give" {
  garden = garden_at(200)
  older = json.encode(garden).replace(`,"has_breath":false`, "")
  expect not older.contains("breath_hour") and not older.contains("has_breath")
  expect json.try_decode<Garden>(older) == garden
  expect Kind.all.all(kind => garden.breath(kind) == :available)
}

// Whether a garden's saved text can still be read once `from` has been changed to `to`.
fn opens_with(garden: Garden, from: Str, to: Str) -> Bool {
  (before, some(after)) = json.encode(garden).cut_text(from) else panic("it has no {from}")
  json.try_decode<Garden>("{before}{to}{after}") is not none
}

test "a saved record is refused unless it agrees with what the plant breathed" {
  garden = garden_at(2 * calendar.hours_a_week)
  honest = `"sugar":70,"night_carbon":420,"day_carbon":0`
  expect opens_with(garden, honest, honest)
  expect not opens_with(garden, honest, `"sugar":70,"night_carbon":420,"day_carbon":210`)
  expect not opens_with(garden, honest, `"sugar":70,"night_carbon":421,"day_carbon":-1`)
  expect not opens_with(garden, `"thirsty_hours":0`, `"thirsty_hours":169`)

  // The totals are still right, but the first week has one of the second's sugars.
  weeks = garden.pot(:moonjar).plant.past_weeks
  moved: List<Week> = [Week { ..weeks[0], sugar: 71 }, Week { ..weeks[1], sugar: 69 }]
  expect not opens_with(garden, json.encode(weeks), json.encode(moved))
}

test "a saved garden is refused if any one figure of a remembered hour's carbon is out by one" {
  // The Tippler has breathed both by night and by day, and a week ended a day ago.
  var garden = Garden(first_forecast)
  garden.set_care(:tippler, Care { watering: :twice_weekly })
  garden.skip_to_next(192)
  recent = garden.pot(:tippler).recent
  expect recent.any(hour => hour.stored > 0) and recent.any(hour => hour.harvest.from_air > 0)
  honest = json.encode(recent)
  expect opens_with(garden, honest, honest)

  slip = each(1, -1)
  for i, hour in recent {
    harvest = hour.harvest
    for wrong in [
      Reading { ..hour, acid: hour.acid + slip },
      Reading { ..hour, loose: hour.loose + slip },
      Reading { ..hour, stored: hour.stored + slip },
      Reading { ..hour, week_sugar: hour.week_sugar + slip },
      Reading { ..hour, harvest: Harvest { ..harvest, from_store: harvest.from_store + slip } },
      Reading { ..hour, harvest: Harvest { ..harvest, from_air: harvest.from_air + slip } },
      Reading { ..hour, harvest: Harvest { ..harvest, sugar: harvest.sugar + slip } },
    ] {
      forged = recent[..i] + [wrong] + recent[i + 1..]
      expect not opens_with(garden, honest, json.encode(forged))
    }
  }
}

test "a saved hour is refused if its water or its glare couldn't be drawn" {
  garden = garden_at(36)
  expect not opens_with(garden, `"reserve":458`, `"reserve":1001`)
  expect not opens_with(garden, `"glare":0,"water_lost"`, `"glare":1,"water_lost"`)
}

test "a saved trial is refused unless it's paid for and of this week" {
  var garden = garden_at(200)
  _ = garden.try_week()
  expect opens_with(garden, `"trials_used":1`, `"trials_used":8`)
  (honest, forged) = each(
    (`"trials_used":1`, `"trials_used":0`),
    (`"trials_used":1`, `"trials_used":9`),
    (`"first_hour":200`, `"first_hour":201`),
    (`"first_hour":200`, `"first_hour":100`),
    (`"weather":"mild"`, `"weather":"sunny"`),
  )
  expect not opens_with(garden, honest, forged)
}

test "a saved garden is refused if its breaths disagree with its hours" {
  var garden = garden_at(1)
  garden.breathe_on(:moonjar)
  garden.skip_to_next(6)
  expect opens_with(garden, `"breath_hour":1`, `"breath_hour":1`)
  (honest, forged) = each(
    (`,"breath_hour":1`, ""),
    (`"breath_hour":1`, `"breath_hour":6`),
    (`"breath_hour":1`, `"breath_hour":24`),
    (`"has_breath":false`, `"has_breath":true`),
  )
  expect not opens_with(garden, honest, forged)
}
