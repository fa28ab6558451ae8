import ./pictures/backdrop { Paints }
import ./story/cover { Cover }
import ./story/reading
import ./story/walk

view Page() {
  <main class="dark">
    <Paints/>
    <Cover/>
    <div class="story">
      <div id="stage">
        <reading.Contents/>
        <walk.Scene/>
      </div>
      <div class="chapters">
        <walk.Chapters/>
      </div>
    </div>
  </main>
}
