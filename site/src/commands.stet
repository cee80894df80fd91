// The keyboard's shortcuts.
import widgets/shortcuts { Command }

import ./game
import ./rules/kinds { Kind }

pub type Action = play | twilight | finish_week | try_week | pour_by_hand | breathe | select(Kind)

pub const commands: List<Command<Action>> = [
  Command { id: :play, label: "Play or pause", keys: "p" },
  Command { id: :twilight, label: "Skip to dawn or dusk", keys: "d" },
  Command { id: :finish_week, label: "Finish the week", keys: "f" },
  Command { id: :try_week, label: "Try this week", keys: "t" },
  Command { id: :pour_by_hand, label: "Water now", keys: "w" },
  Command { id: :breathe, label: "Breathe on it", keys: "b" },
  Command { id: :select(:moonjar), label: "Moonjar", keys: "1" },
  Command { id: :select(:turncoat), label: "Turncoat", keys: "2" },
  Command { id: :select(:tippler), label: "Tippler", keys: "3" },
  Command { id: :select(:thimble), label: "Thimble", keys: "4" },
]

var listener = shortcuts.Listener()

pub fn press(event: KeyEvent) {
  // A key that's held down would run through the whole season.
  if event.repeat { return }
  chosen = @listener.press(event, commands) else return
  match chosen {
    :play => game.toggle_playing()
    :twilight => game.skip_to_twilight()
    :finish_week => game.finish_week()
    :try_week => game.try_week()
    :pour_by_hand => game.pour_by_hand()
    :breathe => game.breathe()
    :select(kind) => game.select(kind)
  }
}
