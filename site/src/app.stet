import ./pictures/backdrop { Paints }
import ./story/cover { Cover }

view Page() {
  <main class="dark">
    <Paints/>
    <Cover/>
  </main>
}
