// A button that explains the page.
import icons { Icon }
import widgets/dialog { Dialog }
import widgets/shortcuts
import ../commands

pub view Help() {
  var is_open = false

  <button class="ghost icon" aria-label="Help" data-tip="Help" on.click={@is_open = true}>
    <Icon name={icons.circle_help}/>
  </button>
  if @is_open {
    <Dialog class="help" aria-label="How to draw a bear" on.close={@is_open = false}>
      <h2>"How to draw a bear"</h2>
      <div class="halves">
        <ol>
          <li>
            <b>"Draw the front. "</b>
            "Start with the big shapes, and put the small ones on top. Draw one ear or paw, and the page draws the other."
          </li>
          <li>
            <b>"Adjust the side. "</b>
            "The page guesses each part's side view. Drag a part forward or back, or select it and draw it again. The arrow keys nudge it."
          </li>
          <li>
            <b>"Attach the parts. "</b>
            "Select an ear, and set Attached to Head. Moving or resizing the head then takes the ear along, with all that's attached to it, and green dots mark them. A single part that carries a mirrored one goes only up or down on the front sheet. Turn on Move alone to move or resize just one part."
          </li>
          <li>
            <b>"Poke it. "</b>
            "The bear rolls away from your finger. Drag it across the bed to stop at any angle."
          </li>
          <li>
            <b>"Let it wobble. "</b>
            "Turn on Wobble, and the outlines waver as in a flipbook: on the bed, in the turnaround and in a saved animation. At 0° and 90° the bear stays just as you drew it."
          </li>
          <li>
            <b>"No mouse? "</b>
            "On a sheet, Enter picks up a pen. The arrow keys move it, faster with Shift, and Enter presses and lifts it. Escape puts it away."
          </li>
        </ol>
        <shortcuts.Sheet commands={commands.commands}/>
      </div>
      <footer>
        <button class="primary" autofocus on.click={@is_open = false}>"Got it"</button>
      </footer>
    </Dialog>
  }
}
