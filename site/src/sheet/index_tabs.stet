// The tabs on the notebook's edge: one for each lesson, and a last one for the trays that are
// dealt.
import widgets/tabs
import ../desk
import ../draw/handwriting { Hand }
import ../rules/trays { lessons }

pub view IndexTabs() {
  live dealt = if desk.number > lessons.size { desk.number } else { desk.progress.furthest_tray() }

  live numbers: List<Int> = List.filled_by(lessons.size, i => i + 1) + [@dealt]

  <tabs.Tabs
    id="trays"
    class="index"
    aria-label="Trays"
    items={@numbers}
    selected={desk.number}
    is_vertical
    on.select={desk.open_tray(value)}
  >
    view label(number) {
      <span class="sr-only">"Tray "</span>
      <Hand text="{number}"/>
      if desk.progress.solved.has(number) { <span class="sr-only solved">", solved"</span> }
    }
  </tabs.Tabs>
}
