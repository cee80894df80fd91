// Where a rosette's leaves go, and how each is shaped by the week that grew it.
import ../rules/kinds { Kind }
import ../rules/record { Growth }

pub const leaves_a_week = 5

// Every plant arrives with this many leaves, which belong to no week.
const nursery_leaves = 16

// The youngest leaves, at the heart, are still growing, so they show nothing yet.
const bud_leaves = 7

// Turning by this angle from leaf to leaf keeps any leaf from lying right over an older one.
const golden_angle = 137.508

// A leaf's outline lies along the x axis, from its base at 0 to its tip at 100.
pub table outline(kind: Kind) -> Str {
  :moonjar  => "M0 -6 C35 -12 62 -34 84 -25 Q96 -18 96 -4 L100 0 96 4 Q96 18 84 25 C62 34 35 12 0 6Z"
  :turncoat => "M0 -8 C30 -14 55 -27 74 -20 Q88 -13 100 0 Q88 13 74 20 C55 27 30 14 0 8Z"
  :tippler  => "M0 -9 C25 -19 58 -20 100 0 C58 20 25 19 0 9Z"
  :thimble  => "M0 -5 C30 -8 60 -21 82 -19 C106 -17 106 17 82 19 C60 21 30 8 0 5Z"
}

pub table size(kind: Kind) -> F64 {
  :moonjar  => 1.0
  :turncoat => 0.95
  :tippler  => 0.97
  :thimble  => 0.8
}

// length and width are beside a plump leaf's, and droop is in degrees.
pub data Build { length: F64 = 1.0, width: F64 = 1.0, droop: F64 = 0.0 }

pub table build(growth: Growth) -> Build {
  :plump    => Build {}
  :stunted  => Build { length: 0.86, width: 0.62 }
  :scorched => Build { length: 0.98, width: 0.9 }
  :floppy   => Build { length: 1.24, width: 0.6, droop: 26.0 }
  :soggy    => Build { length: 0.98, width: 1.05, droop: 12.0 }
  :parched  => Build { length: 0.97, width: 0.5 }
}

// bearing is the way that it points, and rise is its angle above level, both in degrees.
pub data Leaf { week: Int?, growth: Growth, bearing: F64, rise: F64, length: F64, width: F64 }

// A rosette's leaves, from the oldest, which are outermost, to the youngest.
pub fn leaves(kind: Kind, growths: [Growth]) -> List<Leaf> {
  count = nursery_leaves + leaves_a_week * growths.size + bud_leaves
  radius = size(kind) * (0.72 + 0.18 * F64(growths.size) / 12.0)
  List.filled_by(count, index => {
    week = week_of_leaf(index, growths.size)
    growth = if week is some(number) { growths[number] } else { Growth.plump }
    shape = build(growth)
    age = 1.0 - F64(index) / F64(count)
    reach = radius * (0.1 + 0.9 * age.pow(0.8))
    Leaf {
      week,
      growth,
      bearing: golden_angle * F64(index + Int(kind)),
      rise: 48.0 - 42.0 * age - shape.droop,
      length: reach * shape.length,
      width: (0.72 * reach + 0.16 * radius) * shape.width,
    }
  })
}

fn week_of_leaf(index: Int, weeks: Int) -> Int? {
  week = (index - nursery_leaves).floor_div(leaves_a_week)
  if 0 <= week < weeks { week } else { none }
}

// The SVG transform that puts a leaf in its place, for someone looking down by `tilt` degrees.
pub fn Leaf.seen_from(self, tilt: F64) -> Text {
  (bearing, rise, view) = (@bearing.to_radians(), @rise.to_radians(), tilt.to_radians())
  along_x = @length * bearing.cos() * rise.cos()
  along_y = @length * (bearing.sin() * rise.cos() * view.sin() - rise.sin() * view.cos())
  across_x = -@width * bearing.sin()
  across_y = @width * bearing.cos() * view.sin()
  "matrix({[along_x, along_y, across_x, across_y].map(n => n.to_fixed(3)).join(" ")} 0 0)"
}

test "each week adds five leaves of its own, inside the older ones" {
  grown = leaves(:moonjar, [:floppy, :parched]).filter(leaf => leaf.week is not none)
  expect grown.map(leaf => leaf.week else -1) == [0, 0, 0, 0, 0, 1, 1, 1, 1, 1]
  expect grown[..5].all(leaf => leaf.growth == :floppy)
  expect grown[5..].all(leaf => leaf.growth == :parched and leaf.length < grown[4].length)
}
