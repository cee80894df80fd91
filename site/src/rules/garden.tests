import codec
import sha256
import ./air { Shade }
import ./carbon { Harvest }
import ./garden_helpers {
  Period, Step, finish_weeks, garden_at, short_wait, steady_season, take_step,
}
import ./plant { Reading }
import ./pores { Pores }
import ./pot { Watering }
import ./record { Controls, Growth, Week }

// How a week would go for one plant. A plump week is best, and then a middling reserve.
fn rating(garden: Garden, kind: Kind, care: Care) -> Int {
  var trial = copy garden
  trial.set_care(kind, care)
  trial.skip_to_next(calendar.hours_a_week)
  plant = trial.pot(kind).plant
  1000 * plant.plump_weeks() - (plant.water.reserve - 500).abs()
}

// Plays a season as a gardener would who tries every choice a week ahead.
fn tended_season(forecast: Forecast) -> Garden {
  cares = Watering.all.flat_map(watering => Shade.all.map(shade => Care { watering, shade }))
  var garden = Garden(forecast)
  while not garden.is_over() {
    garden.vent = if garden.weather() == :heatwave {
      :wide
    } else if garden.weather() == :windy {
      :shut
    } else {
      :ajar
    }

    for kind in Kind.all {
      garden.set_care(kind, cares.max_by(care => rating(garden, kind, care)) else Care {})
    }

    garden.skip_to_next(calendar.hours_a_week)
  }

  garden
}

test "a careful gardener can bring all four into flower" {
  set_time_limit(120s)
  garden = tended_season(each(first_forecast, shuffled_forecast(1), shuffled_forecast(2)))
  expect garden.pots.all(pot => pot.plant.is_flowering())
}

test "no one routine suits all four" {
  for vent in Vent.all {
    for watering in Watering.all {
      for shade in Shade.all {
        garden = steady_season(vent, Care { watering, shade })
        expect garden.pots.any(pot => not pot.plant.is_flowering())
      }
    }
  }
}

test "plenty of water makes the switching kinds fast and floppy, and rots the others" {
  lean = steady_season(:ajar, Care { watering: :weekly })
  lush = steady_season(:ajar, Care { watering: :often })
  expect lush.pots.map(pot => pot.plant.growths()[2]) == [Growth.soggy, :floppy, :floppy, :soggy]
  for kind in [Kind.turncoat, :tippler] {
    expect lush.pot(kind).plant.carbon.sugar > lean.pot(kind).plant.carbon.sugar * 5 / 4
  }
}

test "a plant that's never watered is parched, and recovers once it is" {
  var garden = Garden(first_forecast)
  garden.set_care(:moonjar, Care { watering: :none_at_all })
  finish_weeks(edit garden, 3)
  garden.set_care(:moonjar, Care { watering: :twice_weekly })
  finish_weeks(edit garden, 2)

  // The first week back is rainy, and the leaves spend part of it refilling.
  expect garden.pot(:moonjar).plant.growths()[1..] == [Growth.parched, :parched, :stunted, :plump]
}

test "the can comes round at dusk on the nights that were chosen" {
  for (watering, wanted) in [
    (Watering.none_at_all, List<Int>()),
    (:weekly, [0, 168]),
    (:twice_weekly, [0, 96, 168]),
    (:often, [0, 48, 96, 144, 168]),
  ] {
    var garden = Garden(first_forecast), poured = List<Int>()
    garden.set_care(:thimble, Care { watering })
    for hour in 0..170 {
      soil = garden.pot(:thimble).plant.water.soil
      garden.pass_hour()
      if garden.pot(:thimble).plant.water.soil > soil { poured.push(hour) }
    }

    expect poured == wanted
  }
}

test "a week remembers how the controls stood at its end, and any watering by hand" {
  var garden = Garden(first_forecast)
  garden.skip_to_next(100)
  garden.set_vent(:wide)
  garden.set_care(:tippler, Care { watering: :often, shade: :linen })
  garden.skip_to_next(calendar.hours_a_week)

  // What's done while the clock waits belongs to the next week.
  garden.set_vent(:shut)
  garden.set_care(:tippler, Care { watering: :none_at_all, shade: :gauze })
  garden.pour(:tippler)
  finish_weeks(edit garden, 2)

  weeks = garden.pot(:tippler).plant.past_weeks
  expect weeks[0].controls == Controls { watering: :often, shade: :linen, vent: :wide }
  expect weeks[1].controls == Controls { watering: :none_at_all, shade: :gauze, vent: :shut }
  expect weeks.map(week => week.was_watered_by_hand) == [false, true, false]
}

test "each pot gets its own shade, and the weather changes just as the week does" {
  // The fifth week is mild, and the sixth is frosty.
  var garden = garden_at(5 * calendar.hours_a_week - 13)
  garden.set_vent(:wide)
  garden.set_care(:turncoat, Care { shade: :gauze })
  garden.set_care(:thimble, Care { shade: :linen })
  garden.skip_to_next(5 * calendar.hours_a_week + 1)
  expect garden.pots.map(pot => pot.recent[34].air.celsius) == [12, 12, 12, 12]
  expect garden.pots.map(pot => pot.recent[40].air.light) == [8, 6, 8, 3]
  expect garden.pots.map(pot => pot.recent[46].air.dryness) == [4, 4, 4, 4]
  expect garden.pots.map(pot => pot.recent[47].air.celsius) == [-3, -3, -3, -3]
}

test "caring for one plant leaves the others alone" (care: Care) {
  var fussed = Garden(first_forecast), plain = Garden(first_forecast)
  fussed.set_care(:turncoat, care)
  fussed.pour(:turncoat)
  fussed.skip_to_next(calendar.hours_a_day)
  plain.skip_to_next(calendar.hours_a_day)
  for kind in [Kind.moonjar, :tippler, :thimble] { expect fussed.pot(kind) == plain.pot(kind) }
}

test "nothing changes after the season is over" {
  ended = steady_season(:ajar, Care {})
  var later = copy ended
  later.skip_to_next(calendar.hours_a_week)
  expect later == ended and ended.week() == 11
}

test "a shuffled season has the same weeks, and starts mild" (seed: Int) {
  weeks = shuffled_forecast(seed)
  expect weeks[0] == :mild
  expect weeks.sorted_by(weather => Int(weather))
    == first_forecast.sorted_by(weather => Int(weather))
}

// Whether a garden's saved text can still be read once `from` has been changed to `to`.
fn opens_with(garden: Garden, from: Str, to: Str) -> Bool {
  (before, some(after)) = json.encode(garden).cut_text(from) else panic("it has no {from}")
  json.try_decode<Garden>("{before}{to}{after}") is not none
}

test "a saved record is refused unless it agrees with what the plant breathed" {
  garden = garden_at(2 * calendar.hours_a_week)
  honest = `"sugar":70,"night_carbon":420,"day_carbon":0`
  expect opens_with(garden, honest, honest)
  expect not opens_with(garden, honest, `"sugar":70,"night_carbon":420,"day_carbon":210`)
  expect not opens_with(garden, honest, `"sugar":70,"night_carbon":421,"day_carbon":-1`)
  expect not opens_with(garden, `"thirsty_hours":0`, `"thirsty_hours":169`)

  // The totals are still right, but the first week has one of the second's sugars.
  weeks = garden.pot(:moonjar).plant.past_weeks
  moved: List<Week> = [Week { ..weeks[0], sugar: 71 }, Week { ..weeks[1], sugar: 69 }]
  expect not opens_with(garden, json.encode(weeks), json.encode(moved))
}

test "a saved garden is refused if any one figure of a remembered hour's carbon is out by one" {
  // The Tippler has breathed both by night and by day, and a week ended a day ago.
  var garden = Garden(first_forecast)
  garden.set_care(:tippler, Care { watering: :twice_weekly })
  garden.skip_to_next(192)
  recent = garden.pot(:tippler).recent
  expect recent.any(hour => hour.stored > 0) and recent.any(hour => hour.harvest.from_air > 0)
  honest = json.encode(recent)
  expect opens_with(garden, honest, honest)

  slip = each(1, -1)
  for i, hour in recent {
    harvest = hour.harvest
    for wrong in [
      Reading { ..hour, acid: hour.acid + slip },
      Reading { ..hour, loose: hour.loose + slip },
      Reading { ..hour, stored: hour.stored + slip },
      Reading { ..hour, week_sugar: hour.week_sugar + slip },
      Reading { ..hour, harvest: Harvest { ..harvest, from_store: harvest.from_store + slip } },
      Reading { ..hour, harvest: Harvest { ..harvest, from_air: harvest.from_air + slip } },
      Reading { ..hour, harvest: Harvest { ..harvest, sugar: harvest.sugar + slip } },
    ] {
      forged = recent[..i] + [wrong] + recent[i + 1..]
      expect not opens_with(garden, honest, json.encode(forged))
    }
  }
}

test "a saved hour is refused if its water or its glare couldn't be drawn" {
  garden = garden_at(36)
  expect not opens_with(garden, `"reserve":458`, `"reserve":1001`)
  expect not opens_with(garden, `"glare":0,"water_lost"`, `"glare":1,"water_lost"`)
}

test "whatever a gardener does, the saved garden opens as it was" (seed: Int, steps: List<Step>) {
  var garden = Garden(shuffled_forecast(seed))
  for step in steps {
    take_step(edit garden, step)
    expect json.try_decode<Garden>(json.encode(garden)) == garden
  }
}

test "a skip ends just as watching every hour would" (start: Period, period: Period, care: Care) {
  var skipped = garden_at(start)
  skipped.set_care(:tippler, care)
  skipped.breathe_on(:moonjar)
  var watched = copy skipped
  skipped.skip_to_next(period)
  while watched.hour < skipped.hour { watched.pass_hour() }
  expect watched == skipped
}

fn out_of_date(garden: Garden) -> List<Kind> {
  Kind.all.filter(kind => not garden.is_current(kind))
}

test "putting a control back undoes only its own mark, and only within the hour" {
  var garden = garden_at(28)
  expect garden.try_week() == :made
  garden.set_care(:tippler, Care { shade: :gauze })
  garden.pour(:thimble)
  garden.set_vent(:wide)
  expect out_of_date(garden).size == 4
  garden.set_vent(:ajar)
  expect out_of_date(garden) == [Kind.tippler, :thimble]

  // Shade makes no difference to an hour of the night, but the mark stays all the same.
  garden.pass_hour()
  garden.set_care(:tippler, Care {})
  expect out_of_date(garden) == [Kind.tippler, :thimble]
}

test "watering by hand marks a plant even when its pot is too full to take any" {
  var garden = garden_at(28)
  for _ in 0..2 { garden.pour(:moonjar) }
  _ = garden.try_week()
  garden.pour(:moonjar)
  expect out_of_date(garden) == [Kind.moonjar]
}

test "the eight trials are for the season, and don't come back with a new week" {
  var garden = garden_at(28), attempts = List<Attempt>()
  for _ in 0..13 {
    attempts.push(garden.try_week())
    garden.skip_to_next(calendar.hours_a_week)
  }

  expect attempts
    == List.filled(8, Attempt.made) + List.filled(4, Attempt.none_left) + [Attempt.season_over]
}

test "a garden that was saved before there were trials has eight" {
  garden = garden_at(200)
  older = json.encode(garden).replace(`,"trials_used":0,"strayed":[]`, "")
  expect not older.contains("trial") and not older.contains("strayed")
  expect json.try_decode<Garden>(older) == garden and garden.trials_left() == 8
}

test "a saved trial is refused unless it's paid for and of this week" {
  var garden = garden_at(200)
  _ = garden.try_week()
  expect opens_with(garden, `"trials_used":1`, `"trials_used":8`)
  (honest, forged) = each(
    (`"trials_used":1`, `"trials_used":0`),
    (`"trials_used":1`, `"trials_used":9`),
    (`"first_hour":200`, `"first_hour":201`),
    (`"first_hour":200`, `"first_hour":100`),
    (`"weather":"mild"`, `"weather":"sunny"`),
  )
  expect not opens_with(garden, honest, forged)
}

test "a result is out of date if an edited save has hidden that its plant was watered" {
  var garden = garden_at(28)
  _ = garden.try_week()
  garden.pour(:moonjar)
  edited = json.decode<Garden>(json.encode(garden).replace(`"strayed":["moonjar"]`, `"strayed":[]`))
  expect edited.strayed.is_empty() and out_of_date(edited) == [Kind.moonjar]
}

// The model keeps a copy of the garden as it was tried, and a mark for each plant.
test "trials are spent and go out of date as the rules say" (start: Period, steps: List<Step>) {
  var garden = garden_at(start), tried: Garden? = none, is_marked = [false; 4], left = 8
  for step in [Step.try_week] + steps {
    match step {
      :pour(kind) => {
        garden.pour(kind)
        is_marked[Int(kind)] = true
      }
      :breathe(kind) => {
        if garden.breath(kind) == :available { is_marked[Int(kind)] = true }
        garden.breathe_on(kind)
      }
      :wait(period) => for _ in 0..short_wait(period) {
        for kind in marked(garden, tried, is_marked) { is_marked[Int(kind)] = true }
        garden.pass_hour()
        if garden.hour % 168 == 0 { tried = none }
      }
      :try_week => {
        if garden.hour < 2016 and left > 0 and not marked(garden, tried, is_marked).is_empty() {
          tried = garden
          is_marked = [false; 4]
          left -= 1
        }

        _ = garden.try_week()
      }
      else => take_step(edit garden, step)
    }

    expect garden.trials_left() == left and garden.trial?.first_hour == tried?.hour
    expect out_of_date(garden) == marked(garden, tried, is_marked)
  }

  // Whatever is current then comes true, hour for hour.
  kept = copy garden.trial else return
  current = Kind.all.filter(kind => garden.is_current(kind))
  outcomes = Kind.all.map(kind => kept.outcome(kind))
  for hour in garden.hour..kept.end() {
    garden.pass_hour()
    for kind in current {
      expect garden.pot(kind).recent.last() == outcomes[Int(kind)].hours[hour - kept.first_hour]
    }
  }

  for kind in current {
    expect garden.pot(kind).plant.past_weeks.last() == outcomes[Int(kind)].week
  }
}

fn marked(garden: Garden, tried: Garden?, is_marked: [Bool]) -> List<Kind> {
  Kind.all.filter(kind => {
    was = tried else return true
    is_marked[Int(kind)] or garden.vent != was.vent or garden.pot(kind).care != was.pot(kind).care
  })
}

// Each control goes round its choices at its own rate, so that they meet in many ways. The digests
// were taken before there were breaths.
test "a season without breaths goes as it always has, hour for hour" {
  (forecast, digest) =
    each((first_forecast, "1b1d9ec2a05ef3e1"), (shuffled_forecast(1), "b77b58bbc2129116"))
  var garden = Garden(forecast), story = ""
  for hour in 0..hours_a_season {
    garden.set_vent(Vent.all[hour / 53 % 3])
    for i, kind in Kind.all {
      watering = Watering.all[(hour / 211 + i) % 4]
      garden.set_care(kind, Care { watering, shade: Shade.all[(hour / 97 + i) % 3] })
      if hour % 401 == 100 * i { garden.pour(kind) }
    }

    garden.pass_hour()
    for pot in garden.pots {
      story.add(json.encode(pot.plant.carbon) + json.encode(pot.plant.water))
      story.add(json.encode(pot.plant.this_week))
    }
  }

  for pot in garden.pots { story.add(json.encode(pot.plant.past_weeks)) }
  expect codec.hex(sha256.sha256(story))[..16] == digest
}

// The model keeps a note of who has had tonight's breath, which it wipes at dusk, and of whose
// breath is on its way.
test "a breath adds 6 carbon to the next hour's air, once a night" (
  start: Period,
  steps: List<Step>,
) {
  var garden = garden_at(start), has_had = [false; 4], is_coming = [false; 4]
  for step in steps {
    match step {
      :breathe(kind) => {
        clock = calendar.clock_text(garden.hour)
        is_allowed =
          (clock >= "18:00" or clock <= "05:00") and garden.hour < 2016 and not has_had[Int(kind)]
        expect (garden.breath(kind) == :available) == is_allowed
        garden.breathe_on(kind)
        if is_allowed {
          has_had[Int(kind)] = true
          is_coming[Int(kind)] = true
        }
      }
      :wait(period) => for _ in 0..min(short_wait(period), 2016 - garden.hour) {
        before = copy garden
        garden.pass_hour()
        for i, was in before.pots {
          plain = air.air_at(before.hour, before.weather(), before.vent, was.care.shade)
          hour = latest(garden, was.plant.kind())
          carbon = plain.carbon + (if is_coming[i] { 6 } else { 0 })
          expect hour.air == Air { ..plain, carbon, has_breath: is_coming[i] }
          expect hour.stored <= (if hour.pores.is_open { carbon } else { 0 })
        }

        is_coming = [false; 4]
        if calendar.clock_text(garden.hour) == "18:00" { has_had = [false; 4] }
      }
      else => take_step(edit garden, step)
    }
  }
}

fn latest(garden: Garden, kind: Kind) -> Reading {
  garden.pot(kind).recent.last() else panic("no hour has passed")
}

test "a breath is lost on shut pores, whatever shut them, and was still tonight's" {
  (weather, weeks, watering, why) = each(
    (Weather.frosty, 0, Watering.weekly, Pores.too_cold),
    (Weather.windy, 0, Watering.weekly, Pores.too_dry),
    (Weather.mild, 4, Watering.none_at_all, Pores.too_thirsty),
    (Weather.mild, 1, Watering.often, Pores.shut_for_the_night),
  )
  var garden = Garden(List.filled(weeks_a_season, weather))
  garden.set_care(:tippler, Care { watering })
  finish_weeks(edit garden, weeks)
  garden.set_vent(:wide)
  var plain = copy garden
  garden.breathe_on(:tippler)
  garden.pass_hour()
  expect latest(garden, :tippler).pores == why and garden.breath(:tippler) == :had_tonight

  // It doesn't wait for them to open, either.
  garden.set_vent(:shut)
  garden.skip_to_next(calendar.hours_a_week)
  plain.pass_hour()
  plain.set_vent(:shut)
  plain.skip_to_next(calendar.hours_a_week)
  expect garden.pot(:tippler).plant.past_weeks == plain.pot(:tippler).plant.past_weeks
}

test "a breath never overfills a store" {
  // A Thimble holds 24, and gains 5 an hour from dusk at hour 24.
  (hour, stored) = each((26, 11), (27, 9), (28, 4), (29, 0))
  var garden = garden_at(hour)
  garden.breathe_on(:thimble)
  garden.pass_hour()
  expect latest(garden, :thimble).stored == stored
}

test "a garden still opens after a week's first hour has had a breath and a wide window" {
  var garden = garden_at(168)
  garden.set_vent(:wide)
  garden.breathe_on(:moonjar)
  for _ in 0..7 {
    garden.pass_hour()
    _ = garden.try_week()
    expect json.try_decode<Garden>(json.encode(garden)) == garden
  }

  expect garden.pot(:moonjar).plant.this_week.night_carbon == 7 * 7 + 6
}

test "a garden that was saved before there were breaths has all of tonight's to give" {
  garden = garden_at(200)
  older = json.encode(garden).replace(`,"has_breath":false`, "")
  expect not older.contains("breath_hour") and not older.contains("has_breath")
  expect json.try_decode<Garden>(older) == garden
  expect Kind.all.all(kind => garden.breath(kind) == :available)
}

test "a saved garden is refused if its breaths disagree with its hours" {
  var garden = garden_at(1)
  garden.breathe_on(:moonjar)
  garden.skip_to_next(6)
  expect opens_with(garden, `"breath_hour":1`, `"breath_hour":1`)
  (honest, forged) = each(
    (`,"breath_hour":1`, ""),
    (`"breath_hour":1`, `"breath_hour":6`),
    (`"breath_hour":1`, `"breath_hour":24`),
    (`"has_breath":false`, `"has_breath":true`),
  )
  expect not opens_with(garden, honest, forged)
}

test "a season with every breath given opens as it was at each dusk and each hour after" {
  var garden = Garden(first_forecast)
  garden.set_vent(:wide)
  while not garden.is_over() {
    for kind in Kind.all { garden.breathe_on(kind) }
    garden.pass_hour()
    if garden.hour % 24 <= 1 {
      expect json.try_decode<Garden>(json.encode(garden)) == garden
    }
  }

  // It was offered one in every hour, and the last two nights each had just the first.
  for pot in garden.pots {
    expect List.filled_by(48, i => i).filter(i => pot.recent[i].air.has_breath) == [0, 24]
  }
}
