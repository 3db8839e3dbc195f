// The selected part's name, colour and twin, and what it's attached to.
import icons { Icon }
import ../choices
import ../history
import ../rules/colours { Colour }
import ../rules/drawing { Part }
import ../studio
import ./depth_map { DepthMap }

pub view Inspector() {
  <section class="inspector" aria-label="Selected part">
    if studio.selection is some(solid) and studio.bear.part(solid.id.part) is some(part) {
      <Details key={part.id} part={part}/>
    } else {
      <h2>"Paint for new shapes"</h2>
      <Swatches chosen={choices.colour}/>
      <p>"Select a part to recolour, rename, mirror or attach it."</p>
    }
    <DepthMap/>
  </section>
}

view Details(part: Part) {
  <div class="heading">
    <input
      aria-label="Name"
      maxlength="30"
      value={part.name}
      on.input={studio.change_selected(:rename(value))}
      on.focus={history.end_run()}
    />
    <button
      class="ghost icon"
      aria-label="Delete part"
      data-tip="Delete part"
      on.click={studio.delete_selected()}
    >
      <Icon name={icons.trash_2}/>
    </button>
  </div>
  <Swatches chosen={part.colour}/>
  <div class="options">
    <label>
      <input
        type="checkbox"
        role="switch"
        checked={part.is_mirrored}
        on.change={studio.change_selected(:mirror(checked))}
      />
      "Mirrored"
    </label>
    <button
      class="small"
      disabled={part.side is none}
      data-tip="Drop this part's side outline, and let the page guess it"
      on.click={studio.change_selected(:forget_side)}
    >
      if part.side is none { "Side is guessed" } else { "Guess the side" }
    </button>
  </div>
  <label class="options">
    "Attached to"
    // An arrow key that's held in a select makes a choice at each repeat.
    <select
      value={part.carrier()}
      on.change={studio.attach_selected(value)}
      on.keydown={history.press_key(event)}
      on.keyup={history.release_key()}
      on.focus={history.release_key()}
    >
      <option value="">"Nothing"</option>
      for other in studio.bear.parts.reversed() if studio.bear.can_attach(part.id, other.id) {
        <option value={other.id}>{other.title()}</option>
      }
    </select>
  </label>
}

view Swatches(chosen: Colour) {
  <div class="swatches" role="group" aria-label="Colour">
    for colour in Colour.all {
      <button
        class="plain"
        aria-label={colour.label}
        aria-pressed={colour == chosen}
        style.background-color={colour.paint}
        on.click={studio.paint(colour)}
      ></button>
    }
  </div>
}
