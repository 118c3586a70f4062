import ./desk
import ./fingers
import ./sheet/sheet { Sheet }
import ./sheet/tray { Carried }

view Page() {
  <main class="notebook light" on.keydown.escape={fingers.let_go()}>
    <Sheet leaf={desk.leaf}/>
    <Carried/>
  </main>
}
