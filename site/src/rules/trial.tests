import ./garden { Attempt, Garden }
import ./garden_helpers { Period, Step, garden_at, short_wait, take_step }

fn trial_of(garden: Garden) -> Trial {
  Trial(garden.hour, garden.weather(), garden.vent, garden.pots)
}

test "a trial counts the hours already lived, and tries the rest" {
  trial = trial_of(garden_at(28))
  outcomes = Kind.all.map(kind => trial.outcome(kind))
  expect outcomes.map(it => (it.week.sugar, it.week.glare))
    == [(70, 0), (56, 35), (42, 84), (28, 161)]
  expect outcomes.all(it => it.week.sodden_hours == 15 and it.hours.size == 140)
}

test "a trial has one hour at the end of a week, and a whole week after it" {
  (hour, left) = each((167, 1), (168, 168), (2015, 1))
  expect trial_of(garden_at(hour)).outcome(:thimble).hours.size == left
}

test "a trial's fullest hour is the first of those that tie" {
  // A Moonjar gains 5 an hour until dawn, 8 hours away, and a Thimble's 20 reach 24 in the first.
  trial = trial_of(garden_at(28))
  expect trial.outcome(:moonjar).fullest() == 7 and trial.outcome(:thimble).fullest() == 0
}

test "a week ends a plant's chance of flowering only if it had one, and that was the last" {
  trial = trial_of(garden_at(8 * hours_a_week))
  expect Kind.all.map(kind => trial.outcome(kind).prospect)
    == [Prospect.unchanged, :loses_its_chance, :unchanged, :unchanged]
}

test "a trial promises a flower in the ninth plump week, and not again in the tenth" {
  var garden = garden_at(28)
  garden.set_care(:thimble, Care { watering: :twice_weekly, shade: :linen })
  var prospects = List<Prospect>()
  for _ in 0..10 {
    prospects.push(trial_of(garden).outcome(:thimble).prospect)
    garden.skip_to_next(hours_a_week)
  }

  expect prospects == List.filled(8, Prospect.unchanged) + [Prospect.flowers, :unchanged]
}

test "the eight trials are for the season, and don't come back with a new week" {
  var garden = garden_at(28), attempts = List<Attempt>()
  for _ in 0..13 {
    attempts.push(garden.try_week())
    garden.skip_to_next(calendar.hours_a_week)
  }

  expect attempts
    == List.filled(8, Attempt.made) + List.filled(4, Attempt.none_left) + [Attempt.season_over]
}

fn out_of_date(garden: Garden) -> List<Kind> {
  Kind.all.filter(kind => not garden.is_current(kind))
}

test "putting a control back undoes only its own mark on a trial, and only within the hour" {
  var garden = garden_at(28)
  expect garden.try_week() == :made
  garden.set_care(:tippler, Care { shade: :gauze })
  garden.pour_by_hand(:thimble)
  garden.set_vent(:wide)
  expect out_of_date(garden).size == 4
  garden.set_vent(:ajar)
  expect out_of_date(garden) == [Kind.tippler, :thimble]

  // Shade makes no difference to an hour of the night, but the mark stays all the same.
  garden.pass_hour()
  garden.set_care(:tippler, Care {})
  expect out_of_date(garden) == [Kind.tippler, :thimble]
}

test "watering by hand marks a trial's result even when the pot is too full to take any" {
  var garden = garden_at(28)
  for _ in 0..2 { garden.pour_by_hand(:moonjar) }
  _ = garden.try_week()
  garden.pour_by_hand(:moonjar)
  expect out_of_date(garden) == [Kind.moonjar]
}

test "a result is out of date if an edited save has hidden that its plant was watered" {
  var garden = garden_at(28)
  _ = garden.try_week()
  garden.pour_by_hand(:moonjar)
  edited = json.decode<Garden>(json.encode(garden).replace(`"strayed":["moonjar"]`, `"strayed":[]`))
  expect edited.strayed.is_empty() and out_of_date(edited) == [Kind.moonjar]
}

// The model keeps a copy of the garden as it was tried, and a mark for each plant.
test "trials are spent and go out of date as the rules say" (start: Period, steps: List<Step>) {
  var garden = garden_at(start), tried: Garden? = none, is_marked = [false; 4], left = 8
  for step in [Step.try_week] + steps {
    match step {
      :pour_by_hand(kind) => {
        garden.pour_by_hand(kind)
        is_marked[Int(kind)] = true
      }
      :breathe(kind) => {
        if garden.breath(kind) == :available { is_marked[Int(kind)] = true }
        garden.breathe_on(kind)
      }
      :wait(period) => for _ in 0..short_wait(period) {
        for kind in marked(garden, tried, is_marked) { is_marked[Int(kind)] = true }
        garden.pass_hour()
        if garden.hour % 168 == 0 { tried = none }
      }
      :try_week => {
        if garden.hour < 2016 and left > 0 and not marked(garden, tried, is_marked).is_empty() {
          tried = garden
          is_marked = [false; 4]
          left -= 1
        }

        _ = garden.try_week()
      }
      else => take_step(edit garden, step)
    }

    expect garden.trials_left() == left and garden.trial?.first_hour == tried?.hour
    expect out_of_date(garden) == marked(garden, tried, is_marked)
  }

  // Whatever is current then comes true, hour for hour.
  kept = copy garden.trial else return
  current = Kind.all.filter(kind => garden.is_current(kind))
  outcomes = Kind.all.map(kind => kept.outcome(kind))
  for hour in garden.hour..kept.end() {
    garden.pass_hour()
    for kind in current {
      expect garden.pot(kind).recent.last() == outcomes[Int(kind)].hours[hour - kept.first_hour]
    }
  }

  for kind in current {
    expect garden.pot(kind).plant.past_weeks.last() == outcomes[Int(kind)].week
  }
}

fn marked(garden: Garden, tried: Garden?, is_marked: [Bool]) -> List<Kind> {
  Kind.all.filter(kind => {
    was = tried else return true
    is_marked[Int(kind)] or garden.vent != was.vent or garden.pot(kind).care != was.pot(kind).care
  })
}
