import ./desk
import ./sheet/sheet { Sheet }

view Page() {
  <main class="notebook light">
    <Sheet leaf={desk.leaf}/>
  </main>
}
