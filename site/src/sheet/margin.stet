// Notes on the latest tries that failed, and on the one that got furthest. Each opens a look back.
import ../desk
import ../draw/handwriting { Hand }
import ../draw/thumbnail { Thumbnail }
import ../rules/leaf { Setback }
import ../rules/wording
import ../rules/shown

pub view Margin(setbacks: [Setback], looked_at: Int?) {
  live furthest = shown.furthest(setbacks)

  <ol class="notes" aria-label="Margin notes" aria-live="polite">
    for i in shown.in_margin(setbacks) {
      <li>
        <button
          class="plain note"
          aria-description="Look back at this try"
          aria-current={i == looked_at}
          on.click={desk.look_back(i)}
        >
          <Thumbnail setback={setbacks[i]}/>
          <span>
            <span class="wording"><Hand text={wording.margin_note(setbacks[i], i + 1)}/></span>
            if i == @furthest { " " <span class="furthest"><Hand text="furthest"/></span> }
          </span>
        </button>
      </li>
    }
  </ol>
}
