// The bear from eight sides, as on an animator's model sheet.
import ../rules/angle
import ../rules/depth { Solid }
import ../rules/inking
import ../rules/pose
import ./picture { Picture }

pub view Turnaround(solids: [Solid]) {
  <section class="turnaround" aria-label="Turnaround">
    <hgroup>
      <h2>"Turnaround"</h2>
      <p>"You draw two of these. The page works out the rest."</p>
    </hgroup>
    <ol>
      for eighth in 0..8 {
        turned = angle.wrapped(eighth * angle.full_turn / 8)
        <li class.drawn={turned is angle.front | angle.side}>
          <svg viewBox={inking.view_box} aria-hidden="true">
            <Picture shapes={pose.pose(solids, turned)} number={10 + eighth}/>
          </svg>
          "{turned / 10}°"
        </li>
      }
    </ol>
  </section>
}
