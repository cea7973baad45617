import widgets/tabs
import ../rules/pianos { Piano }
import ../state/rounds
import ../state/saved
import ./medals { MedalDots }

pub view Picker() {
  <div class="picker">
    <tabs.Tabs
      id="pianos"
      aria-label="Pianos"
      items={Piano.all}
      selected={saved.piano}
      on.select={rounds.sit_at(value)}
    >
      view label(piano) {
        <span class="title">{piano.title}</span>
        <small>
          <span class="size">"{piano.scale.size()} keys"</span><MedalDots piano={piano}/>
        </small>
      }
    </tabs.Tabs>
  </div>
}
