// The buttons that act on the whole drawing.
import icons { Icon }
import json
import uploads { FileButton }
import widgets/menus { Menu, MenuItem }
import widgets/toasts
import ../browser_copy
import ../history
import ../pointer
import ../replacing
import ../rules/drawing { Drawing, max_parts }
import ../rules/flipbook
import ../rules/outline { max_points }
import ../rules/samples
import ../sleeper
import ../studio
import ./help { Help }
import ./question

pub view Actions() {
  <div class="row actions">
    <button
      class="ghost icon"
      aria-label="Undo"
      data-tip="Undo"
      disabled={not history.can_undo}
      on.click={studio.undo_step()}
    >
      <Icon name={icons.undo_2}/>
    </button>
    <button
      class="ghost icon"
      aria-label="Redo"
      data-tip="Redo"
      disabled={not history.can_redo}
      on.click={studio.redo_step()}
    >
      <Icon name={icons.redo_2}/>
    </button>
    <Menu class="ghost">
      view label() { <Icon name={icons.paw_print}/>"New bear" }
      <MenuItem on.click={replace_bear(Drawing())}>"Blank sheets"</MenuItem>
      <MenuItem on.click={replace_bear(samples.brown_bear())}>"Brown bear"</MenuItem>
      <MenuItem on.click={replace_bear(samples.panda())}>"Panda"</MenuItem>
    </Menu>
    <Menu class="ghost" disabled={studio.solids.is_empty()}>
      view label() { <Icon name={icons.download}/>"Save" }
      <MenuItem on.click={save_animation()}>"Animation, to show a friend"</MenuItem>
      <MenuItem on.click={save_drawing()}>"Drawing, to open later"</MenuItem>
    </Menu>
    <FileButton
      class="ghost"
      accept=".json"
      multiple={false}
      on.files={for file in value { open_file(file) }}
    >
      <Icon name={icons.folder_open}/>"Open"
    </FileButton>
    <Help/>
  </div>
}

// A file may finish loading while the question about a new bear is still open.
action replace_bear(fresh: Drawing, is_from_file: Bool = false) {
  queue if running

  if replacing.has_unsaved_work() {
    pointer.cancel()
    asked_about = copy studio.bear
    if not await question.may_replace() { return }
    if studio.bear != asked_about { return browser_copy.report_overtaken() }
  }

  if not replacing.start_over(fresh) { return }
  if is_from_file { replacing.mark_as_filed() }
  sleeper.turn_to(0)
}

fn save_drawing() {
  download("bear.json", "application/json", json.encode(studio.bear))
  replacing.mark_as_filed()
}

fn save_animation() {
  download("rolling-bear.svg", "image/svg+xml", flipbook.svg(studio.solids, sleeper.is_wobbly))
}

fn download(name: Str, content_type: Str, text: Str) {
  Files.download(Files.from_bytes(name, content_type, text))
}

// This has room for every point of the largest drawing, and a megabyte for its names and the rest.
const max_file_size = max_parts * 2 * max_points * `{"x":-2000,"y":4400},`.size + 1_000_000

action open_file(file: File) {
  queue if running

  text = if Files.size(file) <= max_file_size { await Files.read_text(file) } else { none }

  // Unknown fields are skipped, so some other program's JSON reads as a drawing with no parts.
  if json.try_decode<Drawing>(text else "") is some(opened) and not opened.parts.is_empty() {
    replace_bear(opened, is_from_file: true)
  } else {
    toasts.show("That file isn't a drawing that was saved from this page.", kind: :error)
  }
}
