# Plants That Breathe at Night

This page is a small game that shows how succulents breathe. By night they open their pores and
store carbon as acid. By day they shut them, and turn the acid into sugar. You keep four invented
kinds on a windowsill for twelve weeks, and choose each one's watering and shade, and how far to open
the window that they share. A plant that has nine plump weeks flowers.

## Running it

    stet run --watch    # serves it at http://127.0.0.1:8080, and needs Node 22.15 or later
    stet test           # some tests need Chromium
    stet prove

It's written in Stet, whose pages are experimental. Chromium is the only browser that's promised.

## A first week

1. Open the page, and press "Pause" before dawn, which is six seconds away. If you miss it, "Start
   over" gives you the same first week again.
2. Look at the cutaway of Moonjar's leaf, where each dot is one unit of carbon. Drag across the chart
   below it to look back in time.
3. Press "Try this week". Tippler and Thimble would be Scorched, and both say "Give it more shade."
4. Choose Tippler and press "Gauze". Then choose Thimble and press "Linen".
5. Press "Finish week". All four are Plump. Choose Moonjar again, and its record says "It stored 420
   carbon by night and made 70 sugar, of the 49 that it needs."

"How it works", at the top of the page, explains the plants and lists the keys.

## The rules

A rule is either **proved** for every input, or only **tested**, and each list says which.
[What the proofs leave out](#what-the-proofs-leave-out) applies to all of them.

### An hour

These are proved.

- Every plant lives each hour under its own shade, the window, that week's weather and any breath.
  Watering one, or changing its care, touches no other.
- A plant never has more sugar than a sixth of the carbon that it has breathed in. Each whole unit is
  in the store, in a sugar, or among the fewer than six that are waiting to make one.
- A leaf's store never exceeds its capacity or falls below empty.
- A plant decides its pores from its kind, its own water and the air alone, so a full store doesn't
  shut them. They open just when it's dark, it isn't thirsty, and the air isn't too cold or too dry
  for the water that it has. Given plenty of water, Turncoat and Tippler open in the light instead.
  Shut pores are put down to their true cause, and open ones never cost the last tenth of its water.
- Carbon comes in only through open pores, and no faster than the air offers it. At night, an open
  leaf takes all that's offered until it's full.
- Each unit of light takes one carbon from the store while that lasts, and then from the air if the
  pores are open. Every six become a sugar at once. The store never rises in the light or falls in
  the dark, when no sugar is made.
- The last 48 hours are remembered as they were lived, and lead to the plant's store and water.
- There's light just by day, and the night's carbon is the window's plus any breath's.

The rest of how the air is made is only tested, as are the can's nights and how fast water moves.

### A week

A week's *tallies* are its running counts, such as its sugar and its thirsty hours. These are proved.

- Each hour adds just what happened in it to the tallies, and carbon counts as the night's if it came
  in the dark. The weeks add up to all of the plant's carbon and sugar.
- Every week that ends goes into the plant's record, and nothing in the season rewrites it.
- A week's verdict is the first of these that its tallies show: parched, floppy, soggy, scorched or
  stunted. With none, it's plump. A plant flowers just when it has nine or more plump weeks.
- A plump week has none of its five gauges on the wrong side of its limit. In any other, the gauge
  that goes with the verdict is.

These are tested.

- Each week grows five leaves, which show its verdict for good. No plant dies.
- Pressing a week in the record picks out its leaves, and shows its gauges and its last controls.
- A plump or floppy week's note accounts for six carbon to each sugar, whether that came by night, by
  day or from an earlier week.
- A careful gardener can flower all four in the three seasons that are tried, and no one routine does
  so in the first. Plenty of water makes Turncoat and Tippler fast and floppy.

### Advice

A week's advice goes by the controls as it ended, and doesn't change when they do. These are proved.

- Every week that isn't plump gets a tip, which those controls can follow if the week recorded them.
  Watering by hand doesn't count as a way to give more than "4 times". Water and acid carry over, so
  the tip may be just "It was still recovering."
- A tip answers trouble that the week had. It's never more light or less water for a scorched plant,
  more shade for a stunted one, more water for a soggy or floppy one, or a wider window after dry
  night air has shut the pores for twelve hours.
- A scorched or stunted week with twelve hours of frost is told "Keep the frost out." just when it
  ended with a window that lets frost in, or didn't record its controls. No other week is. After such
  frost, a wider window is advised only if there's one that still keeps it out. If the window ended
  shut, the advice is what it would be with no frost.

These are tested.

- Only a wide window lets frost in, so setting it ajar counts as that cure.
- A scorched or stunted week gets the likeliest cure that isn't already in place, and a plant that's
  short of air is told to open the window.
- Watering "4 times" ends any thirst.

Advice takes no account of breaths, and never suggests one.

### Trials

"Try this week" shows how the week would end for all four if the controls stayed as they stand.
Between weeks, it tries the coming one. These are proved.

- Trying a week changes no plant and no record, and passes no time.
- A season has eight trials, and nothing gives one back. One is spent just when one is left, the
  season isn't over, and there aren't already four current results. The latest stays as it is until
  its week ends, or another is made.
- A result is out of date while its plant's care or the window differs from what was tried. It's out
  of date for good once the plant is watered by hand, is breathed on, or lives an hour under other
  controls, even if that made no difference. Nothing else puts it out of date.
- Any other result comes true, hour for hour, and a trial's hours keep the same rules as real ones.
  They count a breath that's already on its way, and no later one.
- A trial says that a plant would flower just when that would be its ninth plump week, and that it
  would lose its chance just when that would be its fourth bad one.

These are tested.

- An open trial takes the place of the real cutaway and chart. It opens on the first hour when the
  chosen plant's store is fullest, and goes back to that when another plant is chosen.
- Each tab opens and closes it for itself, at no cost. Starting the clock or reloading closes it, and
  a skip within the week leaves it open.
- Trying again while all four results are current only reopens the trial. If one is needed and none
  is left, the page says so.

### Breaths

These are proved of "Breathe on it".

- A plant can have one breath a night, from 18:00 to 05:00, until the season is over. One that's
  given between weeks belongs to the coming night, and an unused one isn't carried over. At any other
  time, trying changes nothing, and nothing else brings a breath.
- A breath passes no time and touches no other plant. It adds 6 carbon to the air of the next hour to
  pass, and of no other.
- It gets in only through open pores, and only as far as the store has room, and counts as the night's
  carbon. The rest is lost, but it was still that night's breath. The pores, the water and the other
  tallies are as they would have been.

It's only tested that the hour's caption says what became of the breath, counting the window's carbon
first.

### The clock and the controls

A skip is proved to stop at the hour that was asked for, or at the season's end, and working out the
hours is proved never to crash. These are tested.

- The clock runs only in the tab where Play was pressed last. The others show its hours, and their
  button says "Play".
- Pause, opening a trial, looking back, "How it works" and "Start over" stop it in every tab. A change
  to the garden stops it in every other tab.
- It never runs in a hidden tab. Hiding the one where it's running stops it until Play is pressed, and
  hiding any other changes nothing.
- It waits at the end of each week, with a verdict on each plant and the weather to come.
- Only a first visit plays by itself, when it's first shown, and not if any tab has by then saved a
  garden, or stopped the clock in one of those five ways.
- A double click on "Finish week" finishes one week, and so do taps less than half a second apart.
  "To dawn" and "To dusk" count every click. Every press of a key counts, but holding one doesn't
  repeat it.
- A swipe up or down a chart only scrolls the page.

### Seasons and saves

Only one season is kept, and the code that starts another is proved to run only after you've said
yes, even once this one is over. These are tested.

- A season opens on its second night, with eight trials and every plant's breath to give. The first
  season's weather is always the same, and later ones shuffle its weeks.
- The garden is saved in the browser with its trials and breaths, and opens as it was left. Opening
  the page changes no save. One from before trials or breaths has all of them to use.
- Every tab shares that garden, and one tab's controls don't undo another's.

These are **checked whenever a save is read**. If one fails, the page says so, and shows a new season
with its clock stopped.

- Each plant and remembered hour keeps the rules about carbon, and those hours lead to the plant's
  store, its water and its week's sugar.
- The record adds up. No week made sugar before its carbon came in, or counted more than its hours
  allow.
- No remembered breath came by day or twice in a night, a plant knows if it has had tonight's, and
  none is due later than the next hour.
- At most eight trials have been used. One that's kept has been counted, and has this week's weather
  and the plants' own records. Its hours are worked out again, and a result that doesn't lead to its
  plant is shown as out of date.

## What the proofs leave out

- What an hour does is proved of one hour by itself. The page moves time by skips, even in Play, and
  it's only tested that a skip does nothing but pass its hours.
- The proofs are about one garden. All that's drawn or said is only tested, as are the controls,
  saving and tabs.
- They take the game's numbers as given, such as each kind's figures, the air and what an hour costs
  in water. Those are made up for play, apart from the six carbons in a sugar.
- Two proofs are about the page, and rest on Stet's experimental model of pages. One is that it asks
  before a new season, which doesn't show that no other button replaces the plants. The other is that
  no index, sum or contract can fail in the page's state, which doesn't cover the code that draws it.

## Limits

- **Advice is a rule of thumb.** It looks only at the week's tallies, so following it doesn't always
  help. A Moonjar that was shut in through a dry wind can be told to open the window, and "More water,
  or less draft." can blame a draft that an ajar window already keeps out.
- **A week that an older version saved doesn't know its controls,** so it can be told "Give it more
  light." when it had no shade.
- **An edited save that passes the checks is believed,** since the season isn't played again. Someone
  can turn a scorched week plump, or give themselves their trials back.
- **There's no way back to a save that can't be read.** The first change to the new season, even
  trying a week, replaces it without asking.
- **Tabs reach each other through the browser's storage.** While that refuses their saves, each has
  its own garden and its own clock.
- **Two windows that save at the same moment may lose one's change,** with no warning. That's
  likeliest while one is playing at "Fast".
- **A browser that's killed can lose its last minute of saves,** which may be several weeks.
- **A rollback may lose data.** The page from before trials drops the trial and its count. The one
  from before breaths forgets who has had tonight's, and can't read a save from the first few hours of
  a week that began with a breath.

## The code

| In site/src | What it has |
|-|-|
| rules/ | The plants and the claims about them, with no vars or views |
| game.stet | The saved garden, and what the gardener does to it |
| game/clock.stet | When the clock runs, and what stops it |
| game/looking.stet | What this tab is looking at |
| narration.stet | The words for an hour or a week |
| views/ | All that's drawn |

Claims spell out numbers such as 6, 24, 168, 400 and 600 on purpose, so that a changed constant breaks
a proof. For the same reason, spec functions and the tests' models stay apart from what they check.

The page uses Stet's look, icons, tabs, dialog, tooltips and shortcuts. It leaves out toasts, since a
week's verdicts have to stay until they've been acted on, and extra/data_table, since neither a row of
leaves nor a trial's four cards is a table.
