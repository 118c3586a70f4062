import ./draw/handwriting { Hand }
import ./rules/trays { lessons }

view Page() {
  <main class="flow">
    <h1><Hand text="The First Breath"/></h1>
    for tray in lessons key tray.title {
      <p><Hand text="{tray.title}: {tray.advice}"/></p>
    }
  </main>
}
