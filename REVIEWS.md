# Reviews

## 2027-01-09, of 737d370

Two bugs, both of which need a second tab. With one tab I found none, and no proved rule broke.

### What I tried

All of it was on the built page in Chromium, except where it says otherwise.

- Fifteen seasons of random play (1,665 steps and 84 trials, across two tabs and reloads), against a
  separate model of the rules. The store, water, ledger, verdicts, gauges, trial results and
  "Out of date" marks always agreed.
- Keys with modifiers, in capitals, on a slider, in a dialog, and after the focused button has gone.
  Double clicks, a held Enter, clicks across both charts, and pictures at 390 and 1400 pixels.
- Saves that were cut short, forged in eight ways, or put back. Storage that was full or blocked. A
  frozen tab, the Back button, and the builds from before trials and before breaths.

### Bugs

**1. Opening a trial doesn't stop a clock that another tab started, so the week runs out.**

- Input: on a new page, press t and then p. Open the page in a second tab, press "Reopen trial"
  there, and read it for two minutes. "Try this week" does the same, since all four results are current.
- Right answer: the clock stays where it was. README.md says that "Try this week" stops the clock, and
  that reopening a trial does. The tabs share one clock, and choosing a shade in the second does stop it.
- What it did: the second tab's button said "Play", as if the clock were stopped, but the hours went
  on. At 18:00 on week 2 the trial vanished, and Tippler and Thimble were Scorched for good, which is
  what the trial was warning of. Pressing Play and then Pause in the second tab doesn't stop it
  either. In the simulated browser it also happens when the first tab is hidden.

**2. A change can be lost, with no word, while another window is playing.**

- Input: open the page in two windows, and finish three weeks. Play at "Fast" in one. In the other,
  press "Linen" or "Breathe on it". Repeat, since it depends on the moment of the press.
- Right answer: the shade or the breath is kept, and the clock stops, as it does on the other tries.
  README.md says that breaths are shared by every tab, and that one tab doesn't undo another's controls.
- What it did: in 4 of 240 tries the change was gone a moment later, and the clock ran on. I watched
  the storage in two of those, and the second window had saved the change. The shade was back at
  "None", or the note at "Once a night.", and the second window gave no warning. At "Slow" it lost
  none of 50.

### For the owner to decide

- **Should "Finish week" guard against a double click?** One runs two weeks, from week 1 to week 3.
  The first week's verdict cards go by unread, and there's no undo.
- **Should advice be found by replaying the week?** Finish eight weeks, give Moonjar "Twice" and
  "Gauze", shut the window and finish week 9. It makes 40 sugar, and is told "Open the window wider."
  The same week with the window ajar makes 29. README.md names this limit.
- **Should the page offer a way back to a save that it couldn't read?** One press of b, t or w replaces
  it, without asking. The old text is kept in the browser's storage, under "windowsill.unread", but
  the page never says so and can't restore it.
- **Is it all right that rolling back to an older build loses data?** After a change made in the
  build from before breaths, Moonjar could have a second breath that night (72 of 72 at dawn, and not
  66). The build from before trials gave a spent trial back. And the build from before breaths
  couldn't read a week 3 save whose first hour had a breath, and replaced it with week 1 at the first
  click. README.md's "Limits" says this of a tab that's still running the old page, but I saw it only
  after a rollback. An old tab beside a new one didn't overwrite the save.

README.md's other limits: an edited save did turn a scorched week plump, which harms nobody else. I
didn't kill a browser, or try advice on a week from before controls were recorded.
