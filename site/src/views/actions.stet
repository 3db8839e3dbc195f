// The buttons that act on the whole drawing.
import icons { Icon }
import widgets/menus { Menu, MenuItem }
import widgets/toasts
import ../rules/drawing { Drawing }
import ../rules/samples
import ../sleeper
import ../studio

pub view Actions() {
  <div class="row actions">
    <button class="ghost icon" aria-label="Undo" data-tip="Undo" disabled={not studio.can_undo} on.click={studio.undo_step()}>
      <Icon name={icons.undo_2}/>
    </button>
    <button class="ghost icon" aria-label="Redo" data-tip="Redo" disabled={not studio.can_redo} on.click={studio.redo_step()}>
      <Icon name={icons.redo_2}/>
    </button>
    <Menu class="ghost">
      view label() { <Icon name={icons.paw_print}/>"New bear" }
      <MenuItem on.click={replace_bear(Drawing())}>"Blank sheets"</MenuItem>
      <MenuItem on.click={replace_bear(samples.brown_bear())}>"Brown bear"</MenuItem>
      <MenuItem on.click={replace_bear(samples.panda())}>"Panda"</MenuItem>
    </Menu>
  </div>
}

fn replace_bear(take fresh: Drawing) {
  is_loss = fresh != studio.bear and not studio.bear.parts.is_empty()
  studio.start_over(fresh)
  sleeper.turn_to(0)
  if is_loss { toasts.show("Undo brings your last bear back.") }
}
