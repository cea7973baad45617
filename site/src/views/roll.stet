// The tune as a piano roll. Time runs across and pitch runs up. Each note has its key's color, and
// a wrong one has an outline where it should have been.
import ../rules/recital { PlayedNote }
import ../state/playback
import ../state/saved

pub view Roll(notes: List<PlayedNote>) {
  live beats = notes.sum(note => note.beats)
  live wrong = notes.count(note => note.sounded != note.written)
  live rows = saved.piano.scale.top() + 1

  <div class="roll" role="img" aria-label="The tune has {notes.size} notes, with {@wrong} wrong.">
    for at, note in notes key at {
      <div
        class="moment"
        class.now={playback.tune_position == at}
        class.to-come={(playback.tune_position else at) < at}
        style.width="{100.0 * F64(note.beats) / F64(@beats)}%"
      >
        if note.sounded != note.written { <Bar class="written" pitch={note.written} rows={@rows}/> }
        <Bar class="sounded key-{note.key}" pitch={note.sounded} rows={@rows}/>
      </div>
    }
  </div>
}

view Bar(pitch: Int, rows: Int, ...span) {
  <span ... style.bottom="{100.0 * (F64(pitch) + 0.5) / F64(rows)}%"></span>
}
