// How often the can comes round.
import json { Json }

pub table Watering | title: Str {
  none_at_all      | "Never"
  weekly           | "Once"
  twice_weekly     | "Twice"
  often            | "4 times"
}

pub Watering is Json

// The can comes round at dusk, on these nights of the week.
pub table is_due(watering: Watering, night: Int) -> Bool {
  :weekly       | 0                => true
  :twice_weekly | 0 or 4           => true
  :often        | 0 or 2 or 4 or 6 => true
  _             | _                => false
}

// Counted from 1, as the clock shows them.
pub fn Watering.nights(self) -> List<Int> {
  claim every night in 1..=7 { result.has(night) == is_due(self, night - 1) }

  [1, 2, 3, 4, 5, 6, 7].filter(night => is_due(self, night - 1))
}
