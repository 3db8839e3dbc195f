// The bear from eight sides, as on an animator's model sheet.
import ../rules/angle { Angle }
import ../rules/depth { Solid }
import ../rules/inking
import ../rules/wobble
import ./picture { Picture }

fn angle_of(eighth: Int) -> Angle { angle.wrapped(eighth * angle.full_turn / 8) }

pub view Turnaround(solids: [Solid], is_wobbly: Bool) {
  live poses = List.filled_by(8, eighth => wobble.posed(solids, angle_of(eighth), is_wobbly))

  // The pictures share a scale.
  live view_box = inking.view_box_around(@poses.flat_map(shapes => shapes), is_wobbly)

  <section class="turnaround" aria-label="Turnaround">
    <hgroup>
      <h2>"Turnaround"</h2>
      <p>"You draw two of these. The page works out the rest."</p>
    </hgroup>
    <ol>
      for eighth, shapes in @poses key eighth {
        turned = angle_of(eighth)
        <li class.drawn={turned is angle.front | angle.side}>
          <svg viewBox={@view_box} aria-hidden="true">
            <Picture shapes={shapes} place={:turnaround(eighth)}/>
          </svg>
          "{turned / 10}°"
        </li>
      }
    </ol>
  </section>
}
