import ./rules/depth
import ./rules/samples
import ./views/picture
import ./views/turnaround { Turnaround }

var drawing = samples.brown_bear()

view Page() {
  <main>
    <picture.Hatching/>
    <Turnaround solids={depth.solids(@drawing)}/>
  </main>
}
