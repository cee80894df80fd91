// The label under each pot, which picks that plant and sums up how it's doing.
import widgets/tabs
import ../game
import ../rules/calendar
import ../rules/kinds { Kind }
import ../rules/pores { Pores }
import ../rules/pot { Pot }

table doing(pores: Pores) -> Str {
  :night_breathing                         => "Breathing"
  :day_breathing                           => "Day breathing"
  :shut_for_the_day or :shut_for_the_night => "Pores shut"
  :too_thirsty                             => "Thirsty"
  :too_cold                                => "Too cold"
  :too_dry                                 => "Air too dry"
}

pub view Labels() {
  <tabs.Tabs
    id="plants"
    class="labels"
    aria-label="Plants"
    items={Kind.all}
    selected={game.selected}
    on.select={game.select(value)}
  >
    view label(kind) { <Label pot={game.garden.pot(kind)}/> }
  </tabs.Tabs>
}

view Label(pot: Pot) {
  live kind = pot.plant.kind()
  live growths = pot.plant.growths()

  <span class="label {@kind.name}">
    <strong>{@kind.title}</strong>
    if pot.recent.last() is some(latest) {
      <small class="doing {latest.pores.name}">{doing(latest.pores)}</small>
    }

    // The bars are to one scale, so that the sizes of the stores can be compared.
    <span
      class="store"
      aria-hidden="true"
      style.width="{100 * @kind.capacity / Kind.moonjar.capacity}%"
    >
      <span style.width="{100 * pot.plant.carbon.acid / @kind.capacity}%"></span>
    </span>
    <span
      class="weeks"
      role="img"
      aria-label={pot.plant.plump_weeks().with_noun("plump week", "plump weeks")}
    >
      for week in 0..calendar.weeks_a_season {
        <span
          class={if @growths.get(week) is some(growth) { growth.name } else { "to-come" }}
        ></span>
      }
    </span>
  </span>
}
