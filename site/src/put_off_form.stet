// The dialog in which the sowings from a date on are put off.
import widgets/dialog
import widgets/toasts
import ./day_field { DayField }
import ./rules/calendar { days_in_year }
import ./rules/garden { Garden }
import ./rules/planting { Planting }
import ./rules/putting_off { PutOff, PutOffDays, max_days }
import ./rules/row_order
import ./state/plan
import ./state/store
import ./wording

const usual_days = 7

pub view PutOffDialog(on.close) {
  var from = store.saved.season.last_frost
  var days: PutOffDays? = usual_days
  live asked = @days.map(days => PutOff { from: @from, days })
  live can_confirm = @asked is some(it) and count_moving(it) > 0 and first_overrun(it) is none

  fn confirm() {
    if @can_confirm and @asked is some(it) and put_off(it) { on.close() }
  }

  <dialog.AlertDialog aria-label="Put off sowings" on.close={on.close()}>
    <h2>"Put off sowings"</h2>
    <form on.submit={confirm()}>
      <div class="fields">
        <DayField label="From" day={@from} on.choose={@from = value}/>
        <div class="field">
          <label for="put-off-by">"By"</label>
          <div class="choices">
            <input
              id="put-off-by"
              inputmode="numeric"
              autocomplete="off"
              aria-describedby="put-off-unit put-off-outlook"
              value={edit @days}
            />
            <span id="put-off-unit">"days"</span>
          </div>
        </div>
      </div>
      <div id="put-off-outlook" role="status">
        if @asked is some(it) {
          <Outlook asked={it}/>
        } else {
          <p class="alert danger">"Enter a whole number of days, from 1 to {max_days}."</p>
        }
      </div>
      <footer>
        <button type="button" on.click={on.close()}>"Cancel"</button>
        <button class="primary" disabled={not @can_confirm}>"Put off"</button>
      </footer>
    </form>
  </dialog.AlertDialog>
}

view Outlook(asked: PutOff) {
  if first_overrun(asked) is some(planting) {
    <p class="alert danger">
      "{planting.name} would go past {plan.date(days_in_year - 1)}, the season’s last day, "
      "so nothing can be put off that far."
    </p>
    return
  }

  moving = count_moving(asked)
  in_ground = store.saved.plantings.count((_, it) => it.is_already_sown and it.sown >= asked.from)

  <p>
    if moving == 0 { "No sowing would move." } else { "{sowings(moving)} would move." }
    if in_ground > 0 {
      " {in_ground.with_noun("planting is", "plantings are")} already sown, and would stay."
    }
  </p>
}

// Returns false if another tab got there first.
fn put_off(asked: PutOff) -> Bool {
  before = copy store.saved
  moving = count_moving(asked)
  if not plan.apply(:put_off(asked)) { return false }
  toasts.show("Put off {sowings(moving)} by {wording.days(asked.days)}.")
  report_newly_late(before)
  true
}

// Their rows and warnings say so too, but those may be out of sight.
fn report_newly_late(before: Garden) {
  (frost, after) = (before.season.first_frost, store.saved)
  late = row_order.ids_in(after)
    .filter(id => after.plantings[id].is_late(frost) and not before.plantings[id].is_late(frost))
  first = after.plantings[late.first() else return]
  others = if late.size > 1 { " and {late.size - 1} more" } else { "" }
  toasts.show("Now {first.name}{others} won’t ripen before frost.", kind: :warning, duration: 8s)
}

fn count_moving(asked: PutOff) -> Int { store.saved.plantings.count((_, it) => asked.moves(it)) }

fn first_overrun(asked: PutOff) -> Planting? {
  row_order.ids_in(store.saved)
    .map(id => store.saved.plantings[id])
    .first_where(it => asked.overruns(it))
}

fn sowings(count: Int) -> Text { count.with_noun("sowing", "sowings") }
