// Table 1, which is the plan as a list to pin up in the shed.
import fields
import extra/data_table
import ./rules/jobs { Job, Task }
import ./state/plan
import ./state/store
import ./wording

data Line { id: Text, day: Int, variety: Text, job: Text, is_trouble: Bool }
Line is fields.Fields

// The sheet follows the saved garden, so that its rows don't shuffle during a drag.
live lines = jobs.in_order(store.saved).map(line_for)

pub view JobSheet() {
  // One long page draws every row, so that a screen reader gets them all.
  var query = data_table.Query { page_size: 10_000 }

  live columns = [
    data_table.column("day", "Date", width: 88, cell_class: "wrap"),
    data_table.column("variety", "Variety", cell_class: "wrap"),
    data_table.column("job", "Job", cell_class: "wrap"),
  ]
  live table = data_table.table(
    @lines,
    line => line.id,
    @columns,
    @query,
    default_sort: "day",
    on.query: @query = value,
  )

  <section class="plate jobs" aria-label="Job sheet">
    <h2><b>"Table 1"</b> " The season’s jobs, in order"</h2>
    <div class="sheet">
      <data_table.Table
        table={@table}
        label="Jobs"
        empty="There are no jobs until something is sown."
        cards={false}
        cell={Cell}
      />
    </div>
  </section>
}

view Cell(line: Line, field: Text) {
  match field {
    "day" => <b>{plan.date(line.day)}</b>
    "job" => <span class.trouble={line.is_trouble}>{line.job}</span>
    else => "{line.variety}"
  }
}

fn line_for(job: Job) -> Line {
  is_trouble = job.task is :collect_crossed | :flowered_too_early | :lose_to_frost
  words = describe(job.task)
  Line { id: "{job.planting} {words}", day: job.day, variety: job.variety, job: words, is_trouble }
}

fn describe(task: Task) -> Text {
  match task {
    :sow => "Sow"
    :sow_under_cover => "Sow under cover"
    :already_sown => "Already sown"
    :cover(cage) => "Put cage {wording.cage_letter(cage)} on at dawn"
    :uncover(cage) => "Take cage {wording.cage_letter(cage)} off at dusk"
    :pick => "Pick the last of it, before it blooms"
    :collect => "Collect seed"
    :collect_crossed => "Collect seed, and label it as possibly crossed"
    :flowered_too_early => "Seed would be ripe now, but it flowered too early"
    :lose_to_frost => "Seed would be ripe now, but frost comes first"
  }
}
