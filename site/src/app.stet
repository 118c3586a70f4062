import storage
import widgets/tabs
import ./desk/clock  // It's here for its task, which starts with the page.
import ./desk/desk
import ./desk/key
import ./desk/offer  // It's here for its task too.
import ./desk/ticks
import ./fingers
import ./sheet/breath_key { breathe_in }
import ./sheet/index_tabs { IndexTabs }
import ./sheet/sheet { Sheet }
import ./sheet/tray { Carried }
import ./shelf

// Only `mark_solved` ticks a tray. The shelf saves the rest, and can't have a slot under the ticks'
// name. A claim can't ask whose a slot is, so it knows theirs by a default that only ticks.stet can
// make.
claim before storage.slot(name) { name != "progress" or ticks.no_ticks called }

claim never uses Storage.set except [
  ticks.mark_solved,
  shelf.keep,
  shelf.keep_margin,
  shelf.keep_bookmark,
]

// Space always breathes, whatever has the focus, so buttons are pressed with Enter.
fn key_down(event: KeyEvent) {
  if event.key == " " {
    event.prevent_default()
    if event.repeat { return }
    breathe_in()
    if desk.stage == :breathing { Window.focus("breath-key") }
  } else if event.key == "Escape" {
    fingers.let_go()
    desk.start_over()
  }
}

fn key_up(event: KeyEvent) {
  if event.key != " " { return }
  event.prevent_default()
  key.release()
}

view Page() {
  <main class="notebook light" on.keydown={key_down(event)} on.keyup={key_up(event)}>
    <IndexTabs/>
    <tabs.Panel id="trays" class="pages">
      <Sheet number={desk.number} leaf={desk.leaf}/>
      if desk.turning is some((leaf, number)) {
        <div class="turning" inert><Sheet number={number} leaf={leaf}/></div>
      }
    </tabs.Panel>
    <Carried/>
  </main>
}
