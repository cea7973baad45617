// The Scrambled Piano. rules/ has the game, sound/ the synthesizer, state/ what the page remembers,
// and views/ what it draws.
import icons { Icon }
import widgets/dialog
import widgets/shortcuts
import widgets/tabs
import widgets/toasts
import ./rules/game { Game }
import ./rules/progress { Progress }
import ./rules/requests
import ./sound/speaker { Speaker, WebAudio }
import ./state/advice
import ./state/ending
import ./state/playback
import ./state/saved
import ./views/commands
import ./views/desk { Desk }
import ./views/help
import ./views/keyboard { Keyboard }
import ./views/line { Line }
import ./views/notebook { NotebookPage }
import ./views/picker { Picker }
import ./views/wires { Wires }

with Speaker = WebAudio {}

// No control, now or later, can sound a key alone before the saved round's final note, or a second
// one after it.
claim before Speaker.play(strikes) {
  any saved.game_now() returned game { requests.may_sound(game, strikes) }
}

// Nor can one play in some other way. package.stet keeps Web Audio for the speaker alone.
claim never uses Speaker except [playback.play]

// Nor can one learn a secret by making its move on a copy of the game.
claim never uses Game.press except [saved.change]
claim never uses Game.take_final_note except [saved.change]
claim never uses Game.finish except [saved.change]

// Nor can one put an earlier save back, to get a second final note or to take a medal away.
// All that's stored is the newest save after a move, and a move only goes forward.
claim before saved.store(now) {
  any saved.read_newest() returned newest {
    any Progress.after(was, _, seed) returned next {
      was == newest and next == now and saved.new_seed() returned seed
    }
  }
}

// No control can peek while a medal is at stake, unless the player has just agreed to lose it in
// that very round.
claim before Progress.after(was, move, _) {
  move != :peek
    or was.round.at_stake().is_empty()
    or (advice.agrees_to_forfeit(was.round) returned true and dialog.confirm returned true)
}

// `saved.mend` takes nothing from its caller, and acts only on a save that can't be read.
claim never uses Storage.set except [saved.store, saved.mend]

view Page() {
  var listener = shortcuts.Listener()

  // A key that's held down repeats, which would press a piano key or flip the line again.
  <div
    class="room"
    on.keydown={
      if @listener.press(event, commands.all) is some(id) and not event.repeat { commands.run(id) }
    }
  >
    <header>
      <h1>"The " <em>"Scrambled"</em> " Piano"</h1>
      <Picker/>
      <label>
        <input
          type="checkbox"
          role="switch"
          checked={saved.shows_steps}
          on.change={advice.show_steps(checked)}
        />
        "Show step counts"
      </label>
      <button class="ghost icon" aria-label="How to play" on.click={help.open()}>
        <Icon name={icons.circle_help}/>
      </button>
    </header>
    <main>
      <tabs.Panel id="pianos" class="stage">
        <section
          class="piano case-{saved.piano.name}"
          class.triumphant={ending.verdict == :in_tune and not playback.is_playing_tune}
          aria-label="The piano"
        >
          <div class="lid"><Desk/></div>
          <Wires/>
          <Keyboard/>
        </section>
        <Line/>
        <NotebookPage/>
      </tabs.Panel>
    </main>
    if help.is_open { <help.Help/> }
    <dialog.ConfirmDialog/>
    <toasts.ToastList/>
  </div>
}
