// The plan as a list of things to do.
import ./crossings
import ./frost
import ./garden { Garden, Id }
import ./planting { Cage, Planting, ripe_day }
import ./seed

pub type Task =
  | sow
  | sow_under_cover
  | already_sown
  | cover(Cage)
  | uncover(Cage)
  | pick
  | collect
  | collect_crossed
  | flowered_too_early
  | lose_to_frost

pub data Job { day: Int, planting: Id, variety: Text, task: Task }

// Whether the plan calls for this job on this day.
spec fn is_due(garden: Garden, job: Job) -> Bool {
  planting = garden.plantings.get(job.planting) else return false
  window = planting.window(garden.margin)
  is_outdoors = planting.sown >= frost.first_day_outdoors(garden.season, planting.species)
  is_ripe = planting.isolation != :picked and job.day == ripe_day(planting)
  is_in_time = job.day <= garden.season.first_frost
  is_frosted = frost.flowers_in_frost(garden.season, planting)
  is_apart = crossings.is_kept_apart(garden, job.planting, planting)
  job.variety == planting.name and match job.task {
    :sow => job.day == planting.sown and not planting.is_already_sown and is_outdoors
    :sow_under_cover =>
      job.day == planting.sown and not planting.is_already_sown and not is_outdoors
    :already_sown => job.day == planting.sown and planting.is_already_sown
    :cover(cage) => planting.isolation == :caged(cage) and job.day == window.first
    :uncover(cage) => planting.isolation == :caged(cage) and job.day == window.last
    :pick => planting.isolation == :picked and job.day == max(planting.sown, window.first - 1)
    :collect => is_ripe and is_in_time and not is_frosted and is_apart
    :collect_crossed => is_ripe and is_in_time and not is_frosted and not is_apart
    :flowered_too_early => is_ripe and is_in_time and is_frosted
    :lose_to_frost => is_ripe and not is_in_time
  }
}

// Whether each sowing, caging or picking that `after` has on a day that has passed was in the plan
// already.
pub spec fn asks_nothing_too_late(before: Garden, after: Garden) -> Bool {
  every job: Job {
    is_asked = job.task is :sow | :sow_under_cover | :cover(_) | :pick
    is_past = any _, other in before.plantings { other.is_already_sown and job.day < other.sown }
    if is_asked and is_past and is_due(after, job) { is_due(before, job) }
  }
}

pub fn in_order(garden: Garden) -> List<Job> {
  // The sheet has the jobs that are due and no others, by date.
  claim every job in result { is_due(garden, job) }
  claim every job: Job {
    if is_due(garden, job) { result.has(job) }
  }

  claim every row in 1..result.size { result[row - 1].day <= result[row].day }
  claim result.all_distinct(job => (job.planting, job.task))

  // One harm to avoid is that she shares seed as true when it's unripe, frosted or crossed.
  claim every job in result {
    if job.task == :collect { gives_true_seed(garden, job) }
  }

  // Another is that she's sent to fetch a cage that's still over something else.
  claim covers_before_uncovering(result) and frees_each_cage_first(result)

  var jobs = List<Job>()
  for id, planting in garden.plantings {
    invariant every job in jobs { is_due(garden, job) and not _rest.has(job.planting) }
    invariant every job: Job {
      if is_due(garden, job) and not _rest.has(job.planting) { jobs.has(job) }
    }

    invariant jobs.all_distinct(job => (job.planting, job.task))
    invariant covers_before_uncovering(jobs)

    jobs.append(jobs_for(garden, id, planting))
  }

  jobs.sort_by(job => job.day)
  proof cages_take_turns(garden, jobs)
  jobs
}

spec fn gives_true_seed(garden: Garden, job: Job) -> Bool {
  saved = garden.plantings.get(job.planting) else return false
  met_pollen = any other_id, other in garden.plantings {
    other_id != job.planting and saved.crosses(other, garden.margin)
  }

  saved.isolation != :picked
    and ripe_day(saved) <= job.day <= garden.season.first_frost
    and not frost.flowers_in_frost(garden.season, saved)
    and not met_pollen
}

// Dates alone don't settle this, since a cage may go on and come off on one day.
spec fn covers_before_uncovering(sheet: [Job]) -> Bool {
  every later in 0..sheet.size {
    every earlier in 0..later {
      is_backward = sheet[earlier].task is :uncover(_) and sheet[later].task is :cover(_)
      not is_backward or sheet[earlier].planting != sheet[later].planting
    }
  }
}

// Whether, between any two rows that put one cage on, there's one that takes it off the first.
spec fn frees_each_cage_first(sheet: [Job]) -> Bool {
  every second in 0..sheet.size {
    every first in 0..second { is_freed_between(sheet, first, second) }
  }
}

spec fn is_freed_between(sheet: [Job], first: Int, second: Int) -> Bool {
  :cover(cage) = sheet[first].task else return true
  sheet[second].task != :cover(cage) or any row in first + 1..second {
    sheet[row].task == :uncover(cage) and sheet[row].planting == sheet[first].planting
  }
}

proof fn cages_take_turns(garden: Garden, sheet: [Job]) {
  require every job in sheet { is_due(garden, job) }
  require every job: Job {
    if is_due(garden, job) { sheet.has(job) }
  }

  require every row in 1..sheet.size { sheet[row - 1].day <= sheet[row].day }
  require sheet.all_distinct(job => (job.planting, job.task))
  require covers_before_uncovering(sheet)
  claim frees_each_cage_first(sheet)

  prove every later in 0..sheet.size {
    every earlier in 0..later { sheet[earlier].day <= sheet[later].day }
  }

  prove every second in 0..sheet.size {
    every first in 0..second { is_freed_between(sheet, first, second) }
  } by {
    (put_on, next) = (sheet[first], sheet[second])
    if put_on.task is :cover(cage) and next.task == :cover(cage) {
      prove is_due(garden, put_on) and is_due(garden, next)
      prove put_on.planting != next.planting
      holder = garden.plantings[put_on.planting]

      // The garden never books a cage twice, so the first turn ends before the second begins.
      prove not holder.competes_with(garden.plantings[next.planting], garden.margin)
      take_off = Job { ..put_on, day: holder.window(garden.margin).last, task: :uncover(cage) }
      prove put_on.day <= take_off.day < next.day

      // That job is due, so the sheet has it, and its date puts it between the two.
      prove is_due(garden, take_off) and sheet.has(take_off)
    }
  }
}

fn jobs_for(garden: Garden, id: Id, planting: Planting) -> List<Job> {
  proved require garden.plantings.get(id) == planting
  claim every job in result { job.planting == id and is_due(garden, job) }
  claim every job: Job {
    if job.planting == id and is_due(garden, job) { result.has(job) }
  }

  claim result.all_distinct(job => (job.planting, job.task))
  claim covers_before_uncovering(result)

  tasks_for(garden, id, planting)
    .map(((day, task)) => Job { day, planting: id, variety: planting.name, task })
}

fn tasks_for(garden: Garden, id: Id, planting: Planting) -> List<(Int, Task)> {
  start: (Int, Task) = (planting.sown, first_task(garden, planting))
  finish = (planting.life(garden.margin).last, last_task(garden, id, planting))
  window = planting.window(garden.margin)
  if planting.isolation is :caged(cage) {
    [start, (window.first, :cover(cage)), (window.last, :uncover(cage)), finish]
  } else {
    [start, finish]
  }
}

fn first_task(garden: Garden, planting: Planting) -> Task {
  if planting.is_already_sown { return :already_sown }
  needs_cover = planting.sown < frost.first_day_outdoors(garden.season, planting.species)
  if needs_cover { :sow_under_cover } else { :sow }
}

fn last_task(garden: Garden, id: Id, planting: Planting) -> Task {
  if planting.isolation == :picked { return :pick }
  match seed.worst_trouble(garden, id, planting) {
    some(:late) => :lose_to_frost
    some(:too_early) => :flowered_too_early
    some(:crossed) => :collect_crossed
    none => :collect
  }
}
