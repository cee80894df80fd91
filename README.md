# Plants That Breathe at Night

Four invented succulents sit on a windowsill for twelve weeks. By night they open their pores and
store carbon as acid. By day they shut them, and turn the acid into sugar. You choose each plant's
watering and shade, and how far to open the window at night. A plant that has nine plump weeks
flowers.

- **Pick a plant** to see a cutaway of its leaf, where each dot is one unit of carbon. Drag across
  the chart below it to look back through two days.
- **Play, or skip ahead.** The clock waits at the end of each week, with a verdict on each plant and
  the weather to come.
- **Read the rosette.** Every week grows five leaves, which stay plump, stunted, scorched, floppy,
  soggy or parched for good. Press a week in the record to pick out its leaves.

"How it works" explains the rest, and lists the keys. The garden is saved in your browser.

    stet run --watch    # serves it at http://127.0.0.1:8080, and needs Node 22.15 or later
    stet test           # some tests need Chromium
    stet prove

It's written in Stet, whose pages are experimental. It has only been tried in Chromium.

## The rules that it keeps

These are **proved**, for every input.

| Rule | Where, in site/src/rules |
|-|-|
| A plant never has more sugar than a sixth of the carbon that it has breathed in. Each whole unit is in the store, in a sugar, or among the fewer than six that are waiting to make one. | carbon.stet |
| A leaf's store never exceeds its capacity or falls below empty. Breathing at night, it takes all that the air offers until it's full. | carbon.stet, plant.stet |
| Each hour, a plant's pores are decided by its kind, its own water reserve and the air at its leaves, and by nothing else. They open just when it isn't thirsty, the air isn't too cold or too dry for that reserve, and it's dark. A switching kind with plenty of water needs it to be light instead. | pores.stet, plant.stet |
| An hour with open pores never costs a plant the last tenth of its water. | plant.stet |
| Carbon comes in only through open pores, and no faster than the air offers it. The store never falls in the dark or rises in the light, and no sugar is made in the dark. | plant.stet |
| A plant has a record of every week that has ended, which passing time never rewrites. With this week's, their sugar adds up to all that it has made. | plant.stet, pot.stet, garden.stet |
| A week is plump just when its tallies show enough sugar, and no thirst, sodden soil, glare or day breathing beyond their limits. | record.stet |

These are **only tested**.

- How the weather, the window and the shade make the air, apart from there being light just by day.
- When the can comes round, how fast water moves, and every weekly tally but the sugar.
- The balance. A careful gardener can flower all four in the three seasons that are tried, and no one
  routine for all four does so in the first season. Plenty of water makes the switching kinds fast
  and floppy.
- That the advice names the right cause, and that the controls let you follow it.
- Everything that's drawn or said, the controls, and saving. A saved garden that breaks the rules
  about carbon is refused, and a new season begins.

## Choices that the brief left open

- The night window is shared, so what suits one plant may not suit its neighbor.
- A full store doesn't shut the pores, since the brief has them decided by water and air alone.
- No plant dies. A bad week only leaves its mark.
- A season opens on its second night, so that there's a rhythm to see. The first season's weather
  is always the same, and later ones shuffle its weeks.
- The numbers are made up for play, apart from the six carbons in a sugar.

## The code

site/src/rules has the plants, with no vars or views. game.stet holds the page's state,
narration.stet puts an hour or a week into words, and site/src/views draws it all.

The page uses Stet's look, icons, tabs, dialog, tooltips and shortcuts. It leaves out toasts, since a
week's verdicts have to stay until they've been acted on, and extra/data_table, since the record is
a row of leaves and not a table.
