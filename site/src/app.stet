import ./rules/leaf { Leaf }
import ./rules/trays { lessons }
import ./sheet/sheet { Sheet }

view Page() {
  <main class="notebook light">
    <Sheet leaf={Leaf(lessons[0])}/>
  </main>
}
