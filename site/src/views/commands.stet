// The shortcuts on the computer's keyboard, and what each one does.
import widgets/shortcuts { Command }
import ../state/advice
import ../state/arranging
import ../state/hearing
import ../state/playback
import ../state/pressing
import ../state/saved
import ./help
import ./words

pub type Shortcut = piano_key(Size) | hear_again | hint | flip | let_go | help

pub live all = piano_key_commands() + [
  Command { id: Shortcut.hear_again, label: "Hear it again", keys: "r" },
  Command { id: Shortcut.hint, label: "Hint", keys: "h" },
  Command { id: Shortcut.flip, label: "Flip the line", keys: "f" },
  Command { id: Shortcut.let_go, label: "Let go of a key", keys: "escape" },
  Command { id: Shortcut.help, label: "How to play", keys: "?" },
]

fn piano_key_commands() -> List<Command<Shortcut>> {
  List.filled_by(saved.piano.scale.size(), key => Command {
    id: Shortcut.piano_key(key),
    label: "Press {words.key_name(key)}",
    keys: "{key + 1}",
  })
}

pub fn run(shortcut: Shortcut) {
  match shortcut {
    :piano_key(key) => pressing.press_key(key)
    :hear_again => hear_again()
    :hint => advice.ask_for_hint()
    :flip => arranging.flip()
    :let_go => {
      pressing.let_go()
      arranging.put_down()
    }
    :help => help.open()
  }
}

fn hear_again() {
  match saved.game.stage {
    :listening => if hearing.current is some(interval) { hearing.hear(interval.pair) }
    :turning(_) => playback.play(:final_note)
    :finished(_) => playback.play(:tune)
  }
}
