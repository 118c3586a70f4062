// Notes on the latest tries that failed, and on the one that got furthest. Each opens a look back.
import ../desk/desk
import ../draw/handwriting { Hand }
import ../draw/thumbnail { Thumbnail }
import ../rules/notes
import ../rules/wording

pub view Margin(margin: notes.Margin, looked_at: Int?) {
  live furthest = margin.furthest()

  <ol class="notes" aria-label="Margin notes" aria-live="polite">
    for i in margin.shown() {
      note = margin.at(i)
      <li>
        <button
          class="plain note"
          aria-description="Look back at this try"
          aria-current={i == looked_at}
          on.click={desk.look_back(i)}
        >
          <Thumbnail note={note}/>
          <span>
            <span class="wording"><Hand text={wording.margin_note(note, i + 1)}/></span>
            if i == @furthest { " " <span class="furthest"><Hand text="furthest"/></span> }
          </span>
        </button>
      </li>
    }
  </ol>
}
