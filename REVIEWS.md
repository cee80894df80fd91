# Reviews

## 2027-01-09, of 737d370

Two bugs, both of which need a second tab. With one tab I found none, and no proved rule broke.

### What I tried

All of it was on the built page in Chromium, except where it says otherwise.

- Fifteen seasons of random play (1,665 steps and 84 trials, across two tabs and reloads), against a
  separate model of the rules. The store, water, ledger, verdicts, gauges, trial results and
  "Out of date" marks always agreed.
- Keys with modifiers, in capitals, on a slider, in a dialog, and after the focused button has gone.
  Double clicks, a held Enter, clicks across both charts, and pictures at 390 and 1400 pixels.
- Saves that were cut short, forged in eight ways, or put back. Storage that was full or blocked. A
  frozen tab, the Back button, and the builds from before trials and before breaths.

### Bugs

**1. Opening a trial doesn't stop a clock that another tab started, so the week runs out.**

- Input: on a new page, press t and then p. Open the page in a second tab, press "Reopen trial"
  there, and read it for two minutes. "Try this week" does the same, since all four results are current.
- Right answer: the clock stays where it was. README.md says that "Try this week" stops the clock, and
  that reopening a trial does. The tabs share one clock, and choosing a shade in the second does stop it.
- What it did: the second tab's button said "Play", as if the clock were stopped, but the hours went
  on. At 18:00 on week 2 the trial vanished, and Tippler and Thimble were Scorched for good, which is
  what the trial was warning of. Pressing Play and then Pause in the second tab doesn't stop it
  either. In the simulated browser it also happens when the first tab is hidden.

**2. A change can be lost, with no word, while another window is playing.**

- Input: open the page in two windows, and finish three weeks. Play at "Fast" in one. In the other,
  press "Linen" or "Breathe on it". Repeat, since it depends on the moment of the press.
- Right answer: the shade or the breath is kept, and the clock stops, as it does on the other tries.
  README.md says that breaths are shared by every tab, and that one tab doesn't undo another's controls.
- What it did: in 4 of 240 tries the change was gone a moment later, and the clock ran on. I watched
  the storage in two of those, and the second window had saved the change. The shade was back at
  "None", or the note at "Once a night.", and the second window gave no warning. At "Slow" it lost
  none of 50.

### For the owner to decide

- **Should "Finish week" guard against a double click?** One runs two weeks, from week 1 to week 3.
  The first week's verdict cards go by unread, and there's no undo.
- **Should advice be found by replaying the week?** Finish eight weeks, give Moonjar "Twice" and
  "Gauze", shut the window and finish week 9. It makes 40 sugar, and is told "Open the window wider."
  The same week with the window ajar makes 29. README.md names this limit.
- **Should the page offer a way back to a save that it couldn't read?** One press of b, t or w replaces
  it, without asking. The old text is kept in the browser's storage, under "windowsill.unread", but
  the page never says so and can't restore it.
- **Is it all right that rolling back to an older build loses data?** After a change made in the
  build from before breaths, Moonjar could have a second breath that night (72 of 72 at dawn, and not
  66). The build from before trials gave a spent trial back. And the build from before breaths
  couldn't read a week 3 save whose first hour had a breath, and replaced it with week 1 at the first
  click. README.md's "Limits" says this of a tab that's still running the old page, but I saw it only
  after a rollback. An old tab beside a new one didn't overwrite the save.

README.md's other limits: an edited save did turn a scorched week plump, which harms nobody else. I
didn't kill a browser, or try advice on a week from before controls were recorded.

## 2027-01-09, a second review, of 5411fe1

Two more bugs, both small, and both in one tab. No proved rule broke. The code hasn't changed since
the review above, so its bugs stand, and I didn't try them again.

### What I tried

All of it was in Chromium, except the last item. Touch was emulated.

- The drawings, through 23 seasons of random and careful play on the release build, against a separate
  model. In 7,343 looks at past and tried hours, the cutaway's dots, rays and pores and both charts
  always agreed. So did the leaves, flowers, tips and picked weeks. I read each form of caption and note.
- Taps and swipes, 18 window sizes, forced colors, and the sliders by mouse and keys in turn. Nothing
  overflowed at 320 pixels or wider.
- Saves from three older builds, back to the first, which all opened as they were left. A killed
  browser, storage cleared while the page was open, a hidden tab, and six weeks of play at "Fast".
- In the model alone, 300 shuffled seasons. All four plants could be plump every week in each.

### Bugs

**1. A plant is told "Keep the frost out." when the frost is already kept out.**

- Input: on a new page, finish five weeks and set the window "Wide". Press d six times, for three
  nights of frost. Set it "Ajar", and try the week or finish it.
- Right answer: Moonjar's note is "It was still recovering." README.md says that advice goes by the
  controls at the week's end, and gives that note when every cure is already in place. This one is: the
  forecast warns only of a wide window, and with it ajar the air is 8°C and all four breathe.
- What it did: all four were told "Keep the frost out." Moonjar's note has that just above "It ended
  with … window Ajar." The only way to follow it is to shut the window, and doing so at the trial takes
  Moonjar from Stunted with 40 sugar to Scorched with 24.

**2. On a phone, scrolling past the two-day chart stops the clock, and puts the cutaway in the past.**

- Input: on a new page at 390 pixels, with the clock playing, scroll down toward the record by a
  straight upward swipe that starts on the chart, two thirds of the way across.
- Right answer: the page scrolls and nothing else changes, as when the swipe starts on the gauges just
  above. README.md and the page both say to drag *across* the chart to look back.
- What it did: the page scrolled, but the clock stopped at 22:00 and stayed stopped. The cutaway and its
  gauges went back to the last dawn, with 60 of 72 in a store that had 20, and "Back to now" appeared.
  The clock stopped on all five tries. Nothing is lost.

### For the owner to decide

- **Should a shut window be blamed in a week that also had frost?** Finish five weeks, set the window
  "Wide", press d twice, shut it and finish the week. Moonjar is Stunted with 36 sugar, and "It was still
  recovering." But the shut window did that: with it ajar, the week is Plump with 60. A claim rules out
  advising a wider window after twelve hours of frost, so this looks deliberate.
- **Should a plump week's note count the carbon taken by day?** On a new page, give Tippler "Gauze" and
  "Twice", and finish the week. The note says "It stored 180 carbon by night and made 42 sugar", which
  seems to break the rule of six to a sugar. The other 73 are only in the gauge below it.
- **Should the clock wait while its tab is hidden?** A first visit that's opened in a background tab
  plays unseen, and was at day 4 after a minute. Chromium then slows it to about an hour a minute. Left
  alone, week 1 scorches Tippler and Thimble.
- **Should a tap explain a week of the forecast?** On a phone it's only icons, and neither a tap nor a
  long press shows the tip that a mouse gets.

Two limits that the owner has already accepted, and that the review above didn't try, are as README.md
says. A browser that was killed 30 seconds after reaching week 7 came back at week 2, with five spent
trials given back and no warning. And a week from the first build was told "Give it more light" though
it ended with no shade.
