// The keys as they stand on the line. They can be dragged, picked in turn or moved by the arrows.
import browser
import page
import extra/sortable/dragging
import ../rules/ruler
import ../state/arranging
import ../state/playback
import ../state/saved
import ./badge { Badge }
import ./words

// `percent` is how far along the line the pointer is.
data Carried { key: Size, percent: F64 }

pub view Tiles() {
  var carried: Carried? = none
  live scale = saved.piano.scale
  live target = @carried.map(it => ruler.nearest_string(@scale, it.percent))
  live drag = dragging.drag<Size>(
    on.lift: lift(value),
    on.follow: if @carried is some(it) { carry(it.key) },
    on.drop: drop(),
    on.cancel: @carried = none,
  )

  fn lift(key: Size) {
    // Otherwise letting go would count as a click on the key, and pick it up again.
    @drag.capture_in(document.element("div#tiles"))
    arranging.put_down()
    carry(key)
  }

  fn carry(key: Size) {
    track = page.rect("#tiles") else return
    percent = 100.0 * (@drag.pointer.x - track.x) / track.width
    @carried = Carried { key, percent: percent.clamp(0.0, 100.0) }
  }

  fn drop() {
    if @carried is some(it) and @target is some(string) { arranging.move_to(it.key, string) }
    @carried = none
  }

  task cancel_on_escape {
    run while @carried is not none

    document.on_keydown(event => {
      if event.key == "Escape" {
        @drag.stop()
        @carried = none
      }
    })

    await until @carried is none
  }

  <div id="tiles" class="tiles" on.touchmove={if @drag.is_lifted { event.prevent_default() }}>
    for key, pitch in saved.game.line key key {
      in_hand = if @carried is some(it) and it.key == key { some(it.percent) } else { none }
      // A key is pointed at only once the mouse moves, and not when a swap slides it underneath.
      <button
        class="plain tile key-{key}"
        class.carried={in_hand is not none}
        class.sounding={saved.is_over and playback.keys_down.has(Size(key))}
        class.target={in_hand is none and @target == pitch}
        style.left="{in_hand else ruler.position(@scale, pitch)}%"
        style.width="{ruler.slot_width(@scale)}%"
        aria-label="{words.key_name(key)} at step {pitch}"
        aria-pressed={arranging.picked == key}
        disabled={saved.has_final_note}
        on.pointerdown={
          if not saved.has_final_note { @drag.begin(key, event.handle, on_handle: true) }
        }
        on.mousemove={arranging.point_at(Size(key))}
        on.pointerleave={arranging.point_at(none)}
        on.click={arranging.pick(key)}
        on.keydown.left.prevent={arranging.nudge(key, -1)}
        on.keydown.right.prevent={arranging.nudge(key, 1)}
      >
        <span class="face"><Badge of={key}/><span class="name">{words.key_name(key)}</span></span>
        if saved.revealed_wiring is some(wiring) and wiring[key] != pitch {
          <span class="belongs"><span class="word">"is "</span>"{wiring[key]}"</span>
        }
      </button>
    }
  </div>
}
