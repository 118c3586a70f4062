// The tabs on the notebook's edge: one for each lesson, and a last one for the trays that are
// dealt. Those are reached from each other by steps.
import widgets/tabs
import ../desk
import ../draw/handwriting { Hand }
import ../rules/trays { lessons }

pub view IndexTabs() {
  live dealt = if desk.number > lessons.size { desk.number } else { desk.progress.furthest_tray() }

  live numbers: List<Int> = List.filled_by(lessons.size, i => i + 1) + [@dealt]

  <tabs.Tabs
    id="trays"
    class="index"
    aria-label="Trays"
    items={@numbers}
    selected={desk.number}
    is_vertical
    on.select={desk.open_tray(value)}
  >
    view label(number) {
      <span class="sr-only">"Tray "</span>
      <Hand text="{number}"/>
      if desk.progress.solved.has(number) { <span class="sr-only solved">", solved"</span> }
    }
  </tabs.Tabs>
}

// The ways on from this tray, if it's a dealt one.
pub view Steps(number: Int) {
  if number <= lessons.size { return }

  <div class="steps">
    if number > lessons.size + 1 {
      <button class="pencilled" on.click={desk.open_tray(number - 1)}>
        <Hand text="Earlier tray"/>
      </button>
    }
    if number < desk.progress.furthest_tray() {
      <button class="pencilled later" on.click={desk.open_tray(number + 1)}>
        <Hand text="Later tray"/>
      </button>
    }
  </div>
}
