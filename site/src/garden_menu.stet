// What can be done with the garden as a whole.
import browser
import icons { Icon }
import uploads
import widgets/dialog
import widgets/menus { Menu, MenuItem }
import widgets/toasts
import ./put_off_form { PutOffDialog }
import ./rules/garden { Garden }
import ./rules/garden_file
import ./rules/sample
import ./state/last_garden
import ./state/plan
import ./state/selection
import ./state/store

var is_choosing_file = false
var is_putting_off = false

pub view GardenMenu() {
  <Menu class="ghost">
    view label() { "Garden" <Icon name={icons.chevron_down}/> }
    <MenuItem on.click={@is_putting_off = true}>"Put off sowings…"</MenuItem>
    <MenuItem on.click={Window.print()}>"Print the plan"</MenuItem>
    <MenuItem on.click={save_file()}>"Save to a file"</MenuItem>
    <MenuItem on.click={@is_choosing_file = true}>"Open a file…"</MenuItem>
    <MenuItem on.click={clear_beds()}>"Start with bare beds"</MenuItem>
    <MenuItem on.click={start_over(sample.new_garden(), "This is the sample garden.")}>
      "Go back to the sample"
    </MenuItem>
    <MenuItem disabled={last_garden.stored is none} on.click={bring_back()}>
      "Bring back the last garden"
    </MenuItem>
  </Menu>
  if @is_choosing_file { <OpenDialog/> }
  if @is_putting_off { <PutOffDialog on.close={@is_putting_off = false}/> }
}

view OpenDialog() {
  <dialog.Dialog aria-label="Open a garden" on.close={@is_choosing_file = false}>
    <h2>"Open a garden"</h2>
    <uploads.DropZone class="empty" on.files={take_files(value)}>
      <p>"Drop a file that this planner saved. It takes the place of the garden that’s open."</p>
      <uploads.FileButton accept=".json" multiple={false} on.files={take_files(value)}>
        "Choose a file"
      </uploads.FileButton>
    </uploads.DropZone>
    <footer><button on.click={@is_choosing_file = false}>"Cancel"</button></footer>
  </dialog.Dialog>
}

fn save_file() {
  Files.download(File([garden_file.write(store.saved)], "seed-garden.json"))
}

// Only one garden is kept, so if two files opened, the first would push hers out.
fn take_files(files: [File]) {
  match files {
    [] => {}
    [file] => open_file(file)
    else => toasts.show("Open one file at a time. Nothing has changed.", kind: :error)
  }
}

// For the same reason, a file that's dropped while another is being read takes its place.
action open_file(file: File) {
  restart if running

  text = await Files.read_text(file) else return refuse()
  opened = garden_file.open(text) else return refuse()
  @is_choosing_file = false
  start_over(opened, "The file is open.")
}

fn refuse() {
  toasts.show("That file isn’t a sound garden plan, so nothing has changed.", kind: :error)
}

// Her frosts, her margin and her cages are the same next year, so those stay.
fn clear_beds() {
  bare = Garden(store.saved.season, store.saved.margin, store.saved.cage_count)
  start_over(bare, "The beds are cleared.")
}

fn bring_back() {
  last_garden.read_again()
  start_over(last_garden.stored else return, "The last garden is back.")
}

fn start_over(replacement: Garden, news: Str) {
  is_different = replacement != store.saved
  selection.set(none)
  if plan.apply(:start_over(replacement)) and is_different {
    toasts.show("{news} Undo brings back what you had.")
  }
}
