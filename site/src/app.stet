import ./pictures/backdrop { Paints }
import ./story/cover { Cover }
import ./story/reading
import ./story/tips
import ./story/walk

view Page() {
  <main class="dark">
    <Paints/>
    <Cover/>
    <div class="story">
      <div id="stage">
        <reading.Contents/>
        <walk.Scene/>
      </div>
      <div class="chapters">
        <tips.Question/>
        <walk.Chapters/>
        <tips.Chapters/>
      </div>
    </div>
  </main>
}
