// The plan as a list of things to do.
import ./crossings
import ./garden { Garden, Id }
import ./planting { Cage, Planting }
import ./sowing

pub type Task =
  | sow
  | sow_under_cover
  | cover(Cage)
  | uncover(Cage)
  | pick
  | collect
  | collect_crossed
  | lose_to_frost

pub data Job { day: Int, planting: Id, variety: Text, task: Task }

pub fn in_order(garden: Garden) -> List<Job> {
  var jobs = List<Job>()
  for id, planting in garden.plantings {
    for (day, task) in tasks_for(garden, id, planting) {
      jobs.push(Job { day, planting: id, variety: planting.name, task })
    }
  }

  jobs.sorted_by(job => job.day)
}

fn tasks_for(garden: Garden, id: Id, planting: Planting) -> List<(Int, Task)> {
  is_early = planting.sown < sowing.first_day_outdoors(garden.season, planting.species)
  start: (Int, Task) = (planting.sown, if is_early { :sow_under_cover } else { :sow })
  finish = (planting.life(garden.margin).last, last_task(garden, id, planting))
  window = planting.window(garden.margin)
  if planting.isolation is :caged(cage) {
    [start, (window.first, :cover(cage)), (window.last, :uncover(cage)), finish]
  } else {
    [start, finish]
  }
}

fn last_task(garden: Garden, id: Id, planting: Planting) -> Task {
  if planting.isolation == :picked { return :pick }
  if planting.is_late(garden.season.first_frost) { return :lose_to_frost }
  if crossings.comes_true(garden, id, planting) { :collect } else { :collect_crossed }
}
