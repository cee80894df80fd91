// A plant in its place on the sill, with the care that the gardener has chosen for it.
import json { Json }
import ./air { Shade, Vent, Weather }
import ./calendar { Hour }
import ./kinds { Kind }
import ./plant { Plant, Reading }
import ./record { Controls }

pub table Watering | title: Str {
  none_at_all      | "Never"
  weekly           | "Once"
  twice_weekly     | "Twice"
  often            | "4 times"
}

pub Watering is Json

// The can comes round at dusk, on these nights of the week.
table is_due(watering: Watering, night: Int) -> Bool {
  :weekly       | 0                => true
  :twice_weekly | 0 or 4           => true
  :often        | 0 or 2 or 4 or 6 => true
  _             | _                => false
}

pub const hours_remembered = 48

pub data Care { watering: Watering = :weekly, shade: Shade = :bare }

pub Care is Json

pub type Pot {
  pub readonly plant: Plant,
  pub care: Care = Care {},
  // The latest hours, oldest first.
  pub readonly recent: List<Reading> = [],
}

pub Pot is Json

pub fn Pot.new(kind: Kind) -> Pot { Pot { plant: Plant(kind) } }

pub fn Pot.pour(edit self) { @plant.pour_by_hand() }

pub fn Pot.pass_hour(edit self, hour: Hour, weather: Weather, vent: Vent) {
  spec earlier = old @plant.past_weeks

  // The record gains a week when one ends, and is never rewritten.
  claim @plant.past_weeks.size == earlier.size + (if hour % 168 == 167 { 1 } else { 0 })
  claim every i, week in earlier { @plant.past_weeks[i] == week }
  claim @plant.kind() == old @plant.kind()

  if calendar.since_dusk(hour) == 0 and is_due(@care.watering, calendar.day_of(hour)) {
    @plant.pour()
  }

  @recent.push(@plant.live_hour(air.air_at(hour, weather, vent, @care.shade)))
  if @recent.size > hours_remembered { _ = @recent.remove(0) }
  if (hour + 1) % calendar.hours_a_day == 0 { @plant.end_day() }
  if (hour + 1) % calendar.hours_a_week == 0 {
    @plant.end_week(Controls { watering: @care.watering, shade: @care.shade, vent })
  }
}
