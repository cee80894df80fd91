// A plant's leaves, which are its record. It's drawn round the origin, up to 100 units each way.
import ../rules/kinds { Kind }
import ../rules/record { Growth }
import ./leaf_shapes

// The gradients that leaves are painted with. The page draws this once.
pub view LeafPaints() {
  <svg class="paints" aria-hidden="true">
    for kind in Kind.all {
      for growth in Growth.all {
        <linearGradient id="paint-{Int(kind)}-{Int(growth)}" class="{kind.name} {growth.name}">
          <stop offset="0.25" class="base"/>
          <stop offset="0.68" class="body"/>
          <stop offset="0.8" class="shoulder"/>
          <stop offset="1" class="tip"/>
        </linearGradient>
      }
    }
  </svg>
}

// If a week is `picked`, the leaves of the others fade.
pub view Rosette(kind: Kind, growths: List<Growth>, tilt: F64, picked: Int? = none) {
  <g class="rosette">
    for i, leaf in leaf_shapes.leaves(kind, growths) key i {
      <g
        class="leaf"
        class.faded={picked is not none and leaf.week != picked}
        data-week={leaf.week}
        transform={leaf.seen_from(tilt)}
      >
        <Blade kind={kind} growth={leaf.growth}/>
      </g>
    }
  </g>
}

table markings(growth: Growth) -> Str {
  :plump or :stunted => "M45 -7 Q70 -15 86 -7"
  :floppy            => "M20 0 H92"
  :scorched          => "M72 -8 h1 M78 7 h1 M66 3 h1"
  :soggy             => "M78 -8 h4 M68 8 h3 M88 4 h1"
  :parched           => "M40 -6 q12 -8 22 -2 t22 2 M40 6 q12 8 22 2 t22 -2 M50 0 H94"
}

view Blade(kind: Kind, growth: Growth) {
  <path
    class="blade {kind.name} {growth.name}"
    d={leaf_shapes.outline(kind)}
    fill="url(#paint-{Int(kind)}-{Int(growth)})"
  />
  <path class="markings {growth.name}" d={markings(growth)}/>
}

// One leaf by itself, upright. With no growth, it's the outline of a leaf that's still to come.
pub view Specimen(kind: Kind, growth: Growth?) {
  live build = leaf_shapes.build(growth else :plump)

  <svg viewBox="-36 -122 72 126" aria-hidden="true">
    <g transform="rotate(-90) scale({0.95 * @build.length} {@build.width})">
      if growth is some(grown) {
        <Blade kind={kind} growth={grown}/>
      } else {
        <path class="unborn" d={leaf_shapes.outline(kind)}/>
      }
    </g>
  </svg>
}

// A flower stalk, with a bell for each plump week.
pub view Flowers(kind: Kind, bells: Int) {
  <g class="flowers {kind.name}">
    <path class="stalk" d="M8 -12 C-8 -70 -22 -140 22 -168 S74 -150 72 -132"/>
    for i in 0..bells {
      turn = F64(i) / 11.0
      angle = (-10.0 + 195.0 * turn).to_radians()
      <g transform="translate({33.0 - 39.0 * angle.cos()} {-134.0 - 38.0 * angle.sin()}) rotate({(if i % 2 == 0 { 75.0 } else { -15.0 }) - 70.0 * turn})">
        <path class="stalk thin" d="M0 0 V8"/>
        <path class="bell" d="M0 6 C-8 7 -7 16 -7 23 l4 -3 3 4 3 -4 4 3 C7 16 8 7 0 6Z"/>
      </g>
    }
  </g>
}
