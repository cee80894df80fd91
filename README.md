# Plants That Breathe at Night

Four invented succulents sit on a windowsill for twelve weeks. By night they open their pores and
store carbon as acid. By day they shut them, and turn the acid into sugar. You choose each plant's
watering and shade, and how far to open the window at night. A plant that has nine plump weeks
flowers.

- **Pick a plant** to see a cutaway of its leaf, where each dot is one unit of carbon. Drag across
  the chart below it to look back through two days. A swipe up or down a chart only scrolls the page.
- **Play, or skip ahead.** The clock waits at the end of each week, with a verdict on each plant and
  the weather to come. A double click on "Finish week" finishes one week, and so do taps less than
  half a second apart. Every press of a key counts.
- **Read the rosette.** Every week grows five leaves, which stay plump, stunted, scorched, floppy,
  soggy or parched for good. Press a week in the record to pick out its leaves, and to see
  its five gauges and the controls that it ended with. A plump or floppy week's note accounts for
  six carbon to each sugar, whether that came by night, by day or from an earlier week.
- **Try a week** before living it, up to eight times a season.
- **Breathe on a plant,** once a night, to give it a little more carbon.

"How it works" explains the rest, and lists the keys. The garden is saved in your browser.

    stet run --watch    # serves it at http://127.0.0.1:8080, and needs Node 22.15 or later
    stet test           # some tests need Chromium
    stet prove

It's written in Stet, whose pages are experimental. It has only been tried in Chromium.

## The clock

- **It runs in one tab at a time,** the one where Play was pressed last. The others show its hours,
  and their button says "Play".
- **Whatever stops it in one tab stops it in all:** Pause, opening a trial, looking back, "How it
  works" or "Start over". A change to the garden stops it in every other tab.
- **It never runs in a hidden tab.** Hiding the tab where it's running stops it until Play is pressed.
  Hiding any other tab changes nothing.
- **Only a first visit plays by itself,** when it's first shown. It doesn't if by then any tab has
  saved a garden, or has had its clock stopped in one of those five ways.

## Trials

- **"Try this week"** (key t) stops the clock, and shows how the week would end for all four plants
  if the controls stayed as they stand. Between weeks it tries the coming one, and once the season
  is over there's nothing to try. A trial changes no plant and no record, and passes no time.
- **A season has eight,** which are saved with the garden and shared by every tab. A garden that was
  saved before there were trials has eight too.
- **The latest trial is kept until its week ends,** and its figures never change. Closing it and
  reopening it cost nothing. Starting the clock closes it in that tab.
- **A result goes out of date** when its plant's watering or shade changes, when the plant is watered
  by hand or breathed on, or when the window changes. Putting a control back before an hour has
  passed undoes that change's mark. Any other result is exactly what that plant's week will bring,
  hour for hour.
- **Trying again** while all four are current only reopens the trial. Otherwise it spends one, or
  says that none is left.

## Breaths

- **"Breathe on it"** (key b) adds 6 carbon to the chosen plant's air for the next hour that passes,
  whether that's played or skipped. It passes no time, costs no water, and touches no other plant.
  What's stored counts as the night's carbon, and that hour's caption mentions the breath.
- **Each plant can have one a night,** given while the clock says 18:00 to 05:00, until the season is
  over. One that's given between weeks belongs to the coming night. An unused one isn't carried over.
- **It gets in as any carbon does:** only through open pores, and only as far as the store has room.
  The rest is lost, it was still that night's breath, and the caption says what happened.
- **A trial counts a breath that's already on its way,** and no later ones.
- **Breaths are saved with the garden,** and shared by every tab. In a new season, or a garden that
  was saved before there were breaths, no plant has had tonight's.

## Limits

- **Advice is a rule of thumb,** which looks only at the week's tallies and not at the weather to
  come. In about 27,000 scorched or stunted weeks of random care, following it from the start of that
  week helped in 94%, did nothing in 5%, and made the trouble worse in 0.7%. A Moonjar that was shut
  in through a dry wind, for one, can be told to open the window.
- **A week that an older version saved keeps its advice.** It doesn't know its controls, so it can be
  told "Give it more light" when it had no shade, or "Keep the frost out" whatever its window.
- **An edited save that stays self-consistent is believed,** so someone can turn a scorched week
  plump, or give themselves their trials back.
- **Tabs reach each other through the browser's storage.** While that refuses their saves, each has
  its own garden and its own clock.
- **Saves are in the browser's ordinary storage.** A browser that's killed can lose its last minute
  of them, which may be several weeks.
- **Two windows that save at the same moment may lose one's change,** with no warning. That's
  likeliest while one of them is playing at "Fast".
- **A rollback may lose data.** The page from before trials drops the trial and its count when it
  saves. The one from before breaths forgets who has had tonight's, and can't read a save from the
  first few hours of a week that began with a breath.
- **There's no way back to a save that can't be read.** The first change to the new season replaces
  it, without asking.

## The rules that it keeps

These are **proved** of the garden's rules, for every input. The gaps that they share come after the
table. A week's *tallies* are its running counts, such as its sugar and its thirsty hours.

| Rule | Where, in site/src/rules |
|-|-|
| A plant never has more sugar than a sixth of the carbon that it has breathed in. Each whole unit is in the store, in a sugar, or among the fewer than six that are waiting to make one. | carbon.stet |
| A leaf's store never exceeds its capacity or falls below empty. Breathing at night, it takes all that the air offers until it's full. | carbon.stet, plant.stet |
| Each hour, a plant's pores are decided by its kind, its own water reserve and the air at its leaves, and by nothing else. They open just when it's dark, the plant isn't thirsty, and the air isn't too cold or too dry for the water that it has. Turncoat and Tippler, given plenty of water, open in the light instead. Shut pores are put down to their true cause. | pores.stet, plant.stet |
| An hour with open pores never costs a plant the last tenth of its water. | plant.stet |
| Carbon comes in only through open pores, and no faster than the air offers it. The store never falls in the dark or rises in the light, and no sugar is made in the dark. | plant.stet |
| Each unit of light takes one unit of carbon from the store while that lasts, and then from the air if the plant is breathing by day. Every six become a sugar at once. | plant.stet |
| When an hour passes, every plant lives it, under its own shade, the window, that week's weather and any breath that was on its way. | pot.stet, garden.stet |
| The last 48 hours are remembered as they were lived. Each keeps the rules about carbon and begins where the one before ended, and the latest matches the plant's store and water. | plant.stet, pot.stet, garden.stet |
| A plant has a record of every week that has ended, and nothing that's done during the season rewrites it. | garden.stet |
| Each hour adds just what happened in it to the week's tallies, and carbon counts as the night's if it came in the dark. All the weeks add up to the carbon that the plant has breathed, and to the sugar that it has made. | plant.stet, pot.stet |
| A week's verdict is the first of these that its tallies show: parched, floppy, soggy, scorched or stunted. With none, it's plump. A plant flowers just when it has nine or more plump weeks. | record.stet, plant.stet |
| A plump week has no gauge on the wrong side of its limit. In any other week, the gauge that goes with its verdict is on the wrong side. | limits.stet |
| Every week that isn't plump gets a note, which may be just "It was still recovering." Any advice in it can be followed from where the controls stood as the week ended, if the week recorded them. | advice.stet, pot.stet |
| Advice answers trouble that the week had, so it's never more light or less water for a scorched plant, more shade for a stunted one, or more water for a soggy or floppy one. Nor is it a wider window after dry night air has shut the pores for twelve hours. That following it helps isn't proved, and sometimes it doesn't (see Limits). | advice.stet |
| A scorched or stunted week with twelve hours of frost is told "Keep the frost out." just when it ended with a window that lets frost in, or didn't record its controls. No other week is. After such frost, a wider window is advised only if there's one that still keeps it out. If the window ended shut, the advice is what it would be with no frost. | advice.stet |
| Watering a plant by hand, or changing its watering or shade, touches no other plant. | garden.stet |
| A skip stops at the hour that was asked for, or at the season's end. Working out the hours never crashes. | garden.stet |
| A plant can be breathed on just when it's night, the season isn't over, and it hasn't had that night's breath. Otherwise trying to changes nothing. Nothing else brings a breath, and no plant gets two in a night. | garden.stet, pot.stet |
| Giving a breath passes no time and touches no other plant. It's in the air of the next hour to pass, and of no other. | garden.stet, air.stet |
| A breath adds 6 carbon to what its hour would have stored, or as much as there's room for, or none if the pores are shut. That counts as the night's carbon. The pores, the water and the other tallies are as they would have been. | pot.stet |
| A trial's result comes true unless it goes out of date: the plant lives each hour as it did in the trial, and the same week goes into its record. | garden.stet, trial.stet |
| A result is out of date while its controls differ from those that were tried. It's out of date for good once its plant has been watered by hand, has been breathed on, or has lived an hour under other controls. Nothing else puts it out of date. | garden.stet |
| Trying a week changes no plant and no record, and passes no time. A new trial costs one of the eight. It's made just when one is left, the season isn't over, and there aren't already four current results. Nothing gives one back. The latest stays as it is until its week ends, or another is made. | garden.stet |
| A trial's hours keep the same rules about carbon, the store and the pores as real ones. Each begins where the one before ended, and adds just its own sugar to the week's. | trial.stet |
| A trial says that a plant would flower just when that would be its ninth plump week, and that it would lose its chance just when that would be its fourth bad one. | trial.stet |

The proofs leave these gaps.

- **What an hour does is proved of one hour by itself.** The page moves time by skips, and even Play
  is a skip of one hour. That a skip does nothing but pass its hours is only tested. So a mistake
  there could water a plant, or put a result out of date, and no proof would notice.
- **They're about one garden, and not the page around it.** They don't cover what's drawn or said,
  saving, or two tabs.
- **They take the game's numbers as given:** each kind's figures, the air, the can's nights, and what
  an hour costs in water.

Two things are proved of the page itself, under Stet's experimental model of pages.

- The code that starts a new season runs only after the gardener has said yes (app.stet). That no
  other button replaces the plants isn't proved.
- No index, sum or contract can fail in game.stet, which holds the page's state. That doesn't cover
  the code that draws it.

These are **checked whenever a saved garden is read**. If one fails, the garden is refused. The page
says so, and shows a new season with its clock stopped. Any change to that season, even trying a
week, replaces the save without asking.

- Each plant and each remembered hour keeps the rules about carbon, and those hours lead, one by
  one, to the plant's store and its week's sugar. The latest has the plant's water.
- The record adds up to the plant's carbon and sugar. No week made sugar before the carbon for it
  came in, or counted more than its hours allow.
- In the hours that it remembers, no plant had a breath by day or two in a night, and one that has
  had tonight's can't have another. No breath is due later than the next hour.
- No more than eight trials have been used. One that's kept has been counted, and has this week's
  weather and the plants' own records.

The season isn't played again, so an edit that keeps all of that true is believed, such as one to an
hour's temperature, or one that moves some of a week's carbon from night to day. A
trial is saved only as its starting point, and its hours are worked out again from that. If they
don't lead to a plant as it is now, that plant's result is shown as out of date.

These are **only tested**.

- How the weather, the window and the shade make the air. All that's proved is that there's light
  just by day, and that the night's carbon is the window's plus any breath's.
- When the can comes round, and how fast water moves.
- That a skip ends exactly as watching each of its hours would.
- The balance. A careful gardener can flower all four in the three seasons that are tried, and no one
  routine for all four does so in the first season. Plenty of water makes the switching kinds fast
  and floppy.
- Which cure a scorched or stunted week gets, and that a plant that's short of air is told to open
  the window.
- That watering "4 times" ends any thirst.
- That a week's note which gives both carbon and sugar has at least six carbon to each sugar.
- Everything that's drawn or said, the controls, and that a saved garden opens as it was left.
- That opening the page changes no save, and that one tab's controls don't undo another's. If two
  tabs save at the same moment, though, one's change can be lost (see Limits).
- That the clock never runs in a hidden tab, or after it has been stopped in any tab.
- That tabs share one trial and one count, and that a new season or an older save has eight.
- That starting the clock closes a trial.
- That tabs and reloads share each plant's one breath, and that a new season or an older save has
  all four to give.
- That a season without breaths goes as it did before there were any. Two are compared, hour for hour.

## Choices that the brief and the tickets left open

- The night window is shared, so what suits one plant may not suit its neighbor.
- A full store doesn't shut the pores, since the brief has them decided by water and air alone.
- No plant dies. A bad week only leaves its mark.
- A week's advice goes by the controls at its end, and doesn't change when they do. Water and acid
  carry over, so if every cure is already in place, the note is "It was still recovering."
  Watering by hand doesn't count as a way to give more than "4 times". Only a wide window lets frost
  in, so one that's ajar counts as that cure.
- An open trial takes the place of the real cutaway and its two-day chart. Each tab opens and closes
  it for itself, and a reload closes it. Reopening it stops the clock. A skip doesn't start the clock,
  so it leaves the trial open.
- A trial opens on the first of the hours when the chosen plant's store is fullest, and goes back to
  that when another plant is chosen.
- Watering by hand marks a result even if the pot was too full to take any. An hour under another
  shade marks it for good even at night, when the shade made no difference.
- A breath doesn't open shut pores or wait for them, since carbon comes in only through open ones. It
  can still be given then, or to a full store, and it marks a trial's result even if it's all lost.
- When a store has room for only part of an hour's carbon, the caption counts the window's first.
- "To dawn" and "To dusk" count every click, however quick, since two can't end two weeks.
- Advice takes no account of breaths, and never suggests one.
- Only one season is kept, so the page asks before it starts another, even once this one is over.
- A season opens on its second night, so that there's a rhythm to see. The first season's weather
  is always the same, and later ones shuffle its weeks.
- The numbers are made up for play, apart from the six carbons in a sugar.

## The code

site/src/rules has the plants, with no vars or views. game.stet holds the page's state,
narration.stet puts an hour or a week into words, and site/src/views draws it all.

The page uses Stet's look, icons, tabs, dialog, tooltips and shortcuts. It leaves out toasts, since a
week's verdicts have to stay until they've been acted on, and extra/data_table, since the record is
a row of leaves and a trial is four cards of gauges, and neither is a table.
