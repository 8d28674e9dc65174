// What each key does. The exceptions for a held key are in presses.stet.
import widgets/shortcuts { Command }
import ../session
import ./presses

pub type Shortcut =
  | next_clump
  | previous_clump
  | inward
  | outward
  | earlier
  | later
  | go_on
  | play_to
  | undo
  | hint

live go_on_label: Text = if session.is_looking_ahead {
  "Return to {session.game.sky().month.title}"
} else {
  "Go on to the next month"
}

pub live commands: List<Command<Shortcut>> = [
  Command { id: :next_clump, label: "Pick the next clump", keys: "right" },
  Command { id: :previous_clump, label: "Pick the one before", keys: "left" },
  Command { id: :inward, label: "Plan a nudge inward", keys: "i" },
  Command { id: :outward, label: "Plan a nudge outward", keys: "o" },
  Command { id: :earlier, label: "Look a month earlier", keys: "[" },
  Command { id: :later, label: "Look a month later", keys: "]" },
  Command { id: :go_on, label: @go_on_label, keys: "n" },
  Command { id: :play_to, label: "Play to the month shown", keys: "p" },
  Command { id: :undo, label: "Undo", keys: "u" },
  Command { id: :hint, label: "Hint", keys: "h" },
]

var listener = shortcuts.Listener()

pub fn press(event: KeyEvent) {
  shortcut = @listener.press(event, @commands) else return
  match shortcut {
    :next_clump => step_selection(1)
    :previous_clump => step_selection(-1)
    :inward => session.toggle_aim(:inward)
    :outward => session.toggle_aim(:outward)
    :earlier => session.look_at(session.shown_turn - 1)
    :later => session.look_at(session.shown_turn + 1)
    :go_on => presses.on_main_key(event)
    :play_to => session.play_to_month_shown()
    :undo => session.undo()
    :hint => session.ask_for_hint()
  }
}

fn step_selection(step: Int) {
  dust = session.sky.dust
  current = dust.find_where(clump => session.selected == clump.place)
  index = if current is some(at) { at + step } else { min(step, 0) }
  session.select(dust[index.floor_mod(dust.size)].place)
}
