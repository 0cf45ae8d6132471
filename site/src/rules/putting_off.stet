// A request to put off the sowings from a date on, as after a wet spell.
import ./calendar { Day, days_in_year }
import ./planting { Planting }

pub const max_days = 28

pub type PutOffDays = Int where 1 <= it <= max_days, "Enter a whole number of days, from 1 to 28."

pub data PutOff { from: Day, days: PutOffDays }

// A crop that's in the ground has no sowing left to put off.
pub fn PutOff.moves(self, planting: Planting) -> Bool {
  claim result == (not planting.is_already_sown and planting.sown >= @from)

  not planting.is_already_sown and planting.sown >= @from
}

// Whether it would take this sowing past the season's last day.
pub fn PutOff.overruns(self, planting: Planting) -> Bool {
  claim result == (@moves(planting) and Day.of(planting.sown + @days) is none)

  @moves(planting) and planting.sown + @days >= days_in_year
}
