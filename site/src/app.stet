import ./rules/depth
import ./rules/samples
import ./views/picture
import ./views/stage { Stage }
import ./views/turnaround { Turnaround }

var drawing = samples.brown_bear()
live solids = depth.solids(@drawing)

view Page() {
  <main class="light">
    <picture.Hatching/>
    <header>
      <hgroup>
        <h1>"Roll the Sleeping Bear"</h1>
        <p>"Two flat drawings, every angle. Go on, give it a poke."</p>
      </hgroup>
    </header>
    <Stage solids={@solids}/>
    <Turnaround solids={@solids}/>
  </main>
}
