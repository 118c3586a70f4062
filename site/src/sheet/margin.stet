// Notes on the latest tries that failed.
import ../draw/handwriting { Hand }
import ../draw/thumbnail { Thumbnail }
import ../rules/leaf { Setback }
import ../rules/notes

const room_for = 4

pub view Margin(setbacks: [Setback]) {
  <ol class="notes" aria-label="Margin notes" aria-live="polite">
    for i in max(setbacks.size - room_for, 0)..setbacks.size {
      <li>
        <Thumbnail setback={setbacks[i]}/>
        <Hand text={notes.margin_note(setbacks[i], i + 1)}/>
      </li>
    }
  </ol>
}
