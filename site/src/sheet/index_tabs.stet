// The tabs on the notebook's edge: one for each lesson, and a last one for the trays that are
// dealt. Those are reached from each other by "Earlier tray" and "Later tray".
import page
import widgets/tabs
import ../desk/desk
import ../desk/ticks
import ../draw/handwriting { Hand }
import ../rules/trays { lessons }
import ./earlier_later { EarlierLater }

pub view IndexTabs() {
  live dealt = if desk.number > lessons.size { desk.number } else { ticks.progress.last_in_reach() }

  live numbers: List<Int> = List.filled_by(lessons.size, i => i + 1) + [@dealt]

  <tabs.Tabs
    id="trays"
    class="index"
    aria-label="Trays"
    items={@numbers}
    selected={desk.number}
    is_vertical
    on.select={desk.open_tray(value)}
    // The open tab leads from a short tray to the full one, but the widget keeps its click.
    on.keydown={if event.key == "Enter" { desk.open_tray(desk.number) }}
    on.pointerup={
      if desk.leaf.tray.is_short() and is_on_open_tab(event) { desk.open_tray(desk.number) }
    }
  >
    view label(number) {
      <span class="sr-only">"Tray "</span>
      <Hand text="{number}"/>
      if ticks.progress.solved.has(number) { <span class="sr-only solved">", solved"</span> }
    }
  </tabs.Tabs>
}

fn is_on_open_tab(event: PointerEvent) -> Bool {
  box = page.rect("[role=tab][aria-selected=true]") else return false
  event.button == 0
    and box.x <= event.client_x <= box.x + box.width
    and box.y <= event.client_y <= box.y + box.height
}

// The ways on from this tray, if it's a dealt one.
pub view NeighbouringTrays(number: Int) {
  if number <= lessons.size { return }

  <EarlierLater
    class="neighbours"
    noun="tray"
    has_earlier={number > lessons.size + 1}
    has_later={number < ticks.progress.last_in_reach()}
    on.go={desk.open_tray(number + value)}
  />
}
