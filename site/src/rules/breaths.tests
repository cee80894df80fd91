// Breathing on a plant, which involves the garden, the pot and the air.
import codec
import json
import sha256
import ./air { Air, Shade, Vent, Weather }
import ./calendar { hours_a_season, weeks_a_season }
import ./garden { Garden, first_forecast, shuffled_forecast }
import ./garden_helpers { Period, Step, finish_weeks, garden_at, short_wait, take_step }
import ./kinds { Kind }
import ./plant { Reading }
import ./pores { Pores }
import ./pot { Care }
import ./watering { Watering }

fn latest(garden: Garden, kind: Kind) -> Reading {
  garden.pot(kind).recent.last() else panic("no hour has passed")
}

// The model keeps a note of who has had tonight's breath, which it wipes at dusk, and of whose
// breath is on its way.
test "a breath adds 6 carbon to the next hour's air, once a night" (
  start: Period,
  steps: List<Step>,
) {
  var garden = garden_at(start), has_had = [false; 4], is_coming = [false; 4]
  for step in steps {
    match step {
      :breathe(kind) => {
        clock = calendar.clock_text(garden.hour)
        is_allowed =
          (clock >= "18:00" or clock <= "05:00") and garden.hour < 2016 and not has_had[Int(kind)]
        expect (garden.breath(kind) == :available) == is_allowed
        garden.breathe_on(kind)
        if is_allowed {
          has_had[Int(kind)] = true
          is_coming[Int(kind)] = true
        }
      }
      :wait(period) => for _ in 0..min(short_wait(period), 2016 - garden.hour) {
        before = copy garden
        garden.pass_hour()
        for i, was in before.pots {
          plain = air.air_at(before.hour, before.weather(), before.vent, was.care.shade)
          hour = latest(garden, was.plant.kind())
          carbon = plain.carbon + (if is_coming[i] { 6 } else { 0 })
          expect hour.air == Air { ..plain, carbon, has_breath: is_coming[i] }
          expect hour.stored <= (if hour.pores.is_open { carbon } else { 0 })
        }

        is_coming = [false; 4]
        if calendar.clock_text(garden.hour) == "18:00" { has_had = [false; 4] }
      }
      else => take_step(edit garden, step)
    }
  }
}

test "a breath is lost on shut pores, whatever shut them, and was still tonight's" {
  (weather, weeks, watering, why) = each(
    (Weather.frosty, 0, Watering.weekly, Pores.too_cold),
    (Weather.windy, 0, Watering.weekly, Pores.too_dry),
    (Weather.mild, 4, Watering.none_at_all, Pores.too_thirsty),
    (Weather.mild, 1, Watering.often, Pores.shut_for_the_night),
  )
  var garden = Garden(List.filled(weeks_a_season, weather))
  garden.set_care(:tippler, Care { watering })
  finish_weeks(edit garden, weeks)
  garden.set_vent(:wide)
  var plain = copy garden
  garden.breathe_on(:tippler)
  garden.pass_hour()
  expect latest(garden, :tippler).pores == why and garden.breath(:tippler) == :had_tonight

  // It doesn't wait for them to open, either.
  garden.set_vent(:shut)
  garden.skip_to_next(calendar.hours_a_week)
  plain.pass_hour()
  plain.set_vent(:shut)
  plain.skip_to_next(calendar.hours_a_week)
  expect garden.pot(:tippler).plant.past_weeks == plain.pot(:tippler).plant.past_weeks
}

test "a breath never overfills a store" {
  // A Thimble holds 24, and gains 5 an hour from dusk at hour 24.
  (hour, stored) = each((26, 11), (27, 9), (28, 4), (29, 0))
  var garden = garden_at(hour)
  garden.breathe_on(:thimble)
  garden.pass_hour()
  expect latest(garden, :thimble).stored == stored
}

// Each control goes round its choices at its own rate, so that they meet in many ways. The digests
// were taken before there were breaths.
test "a season without breaths goes as it always has, hour for hour" {
  (forecast, digest) =
    each((first_forecast, "1b1d9ec2a05ef3e1"), (shuffled_forecast(1), "b77b58bbc2129116"))
  var garden = Garden(forecast), story = ""
  for hour in 0..hours_a_season {
    garden.set_vent(Vent.all[hour / 53 % 3])
    for i, kind in Kind.all {
      watering = Watering.all[(hour / 211 + i) % 4]
      garden.set_care(kind, Care { watering, shade: Shade.all[(hour / 97 + i) % 3] })
      if hour % 401 == 100 * i { garden.pour_by_hand(kind) }
    }

    garden.pass_hour()
    for pot in garden.pots {
      story.add(json.encode(pot.plant.carbon) + json.encode(pot.plant.water))
      story.add(json.encode(pot.plant.this_week))
    }
  }

  for pot in garden.pots { story.add(json.encode(pot.plant.past_weeks)) }
  expect codec.hex(sha256.sha256(story))[..16] == digest
}
