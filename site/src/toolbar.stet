import icons { Icon }
import ./garden_menu { GardenMenu }
import ./state/history
import ./variety_form

pub view Toolbar() {
  <div class="row screen-only">
    <button
      class="icon ghost"
      aria-label="Undo"
      data-tip="Undo"
      disabled={not history.can_undo}
      on.click={history.undo()}
    >
      <Icon name={icons.undo_2}/>
    </button>
    <button
      class="icon ghost"
      aria-label="Redo"
      data-tip="Redo"
      disabled={not history.can_redo}
      on.click={history.redo()}
    >
      <Icon name={icons.redo_2}/>
    </button>
    <GardenMenu/>
    <button class="primary" on.click={variety_form.add_variety()}>
      <Icon name={icons.plus}/>"Add variety"
    </button>
  </div>
}
