// Which gardens are kept when another takes their place. There's room for just one, so nothing that
// she can easily have again may push hers out.
import ./garden { Garden }
import ./sample

pub fn is_kept(replaced: Garden, replacement: Garden) -> Bool {
  not replaced.plantings.is_empty()
    and not replaced.is_same_plan(sample.new_garden())
    and not replaced.is_same_plan(replacement)
}
