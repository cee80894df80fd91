import ./garden { Garden }
import ./garden_helpers { garden_at }

fn trial_of(garden: Garden) -> Trial {
  Trial(garden.hour, garden.weather(), garden.vent, garden.pots)
}

test "a trial counts the hours already lived, and tries the rest" {
  trial = trial_of(garden_at(28))
  outcomes = Kind.all.map(kind => trial.outcome(kind))
  expect outcomes.map(it => (it.week.sugar, it.week.glare))
    == [(70, 0), (56, 35), (42, 84), (28, 161)]
  expect outcomes.all(it => it.week.sodden_hours == 15 and it.hours.size == 140)
}

test "a trial has one hour at the end of a week, and a whole week after it" {
  (hour, left) = each((167, 1), (168, 168), (2015, 1))
  expect trial_of(garden_at(hour)).outcome(:thimble).hours.size == left
}

test "the fullest hour is the first of those that tie" {
  // A Moonjar gains 5 an hour until dawn, 8 hours away, and a Thimble's 20 reach 24 in the first.
  trial = trial_of(garden_at(28))
  expect trial.outcome(:moonjar).fullest() == 7 and trial.outcome(:thimble).fullest() == 0
}

test "a week ends a plant's chance of flowering only if it had one, and that was the last" {
  trial = trial_of(garden_at(8 * hours_a_week))
  expect Kind.all.map(kind => trial.outcome(kind).prospect)
    == [Prospect.unchanged, :loses_its_chance, :unchanged, :unchanged]
}

test "the ninth plump week brings a plant into flower, and the tenth doesn't again" {
  var garden = garden_at(28)
  garden.set_care(:thimble, Care { watering: :twice_weekly, shade: :linen })
  var prospects = List<Prospect>()
  for _ in 0..10 {
    prospects.push(trial_of(garden).outcome(:thimble).prospect)
    garden.skip_to_next(hours_a_week)
  }

  expect prospects == List.filled(8, Prospect.unchanged) + [Prospect.flowers, :unchanged]
}
