// The bear from eight sides, as on an animator's model sheet.
import ../rules/angle { Angle }
import ../rules/depth { Solid }
import ../rules/pose
import ./picture { Picture }

pub view Turnaround(solids: [Solid]) {
  <section class="turnaround" aria-label="Turnaround">
    <ol>
      for eighth in 0..8 {
        turned = angle.wrapped(eighth * angle.full_turn / 8)
        <li>
          <svg viewBox={picture.view_box} aria-hidden="true">
            <Picture shapes={pose.pose(solids, turned)} number={10 + eighth}/>
          </svg>
          "{turned / 10}°"
        </li>
      }
    </ol>
  </section>
}
