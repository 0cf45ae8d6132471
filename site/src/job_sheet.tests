import test_tabs { css, open_tab }
import ./helpers/driving { open_garden, select }
import ./helpers/landmarks { acorn }
import ./helpers/reading { jobs_for }
import ./model { SmallPlot }

with test_tabs

test "the sheet has every job, by date" {
  tab = open_tab("/")
  dates = tab.texts(css(".jobs td b"))
  expect dates.size == 24
  expect dates[..4].join(", ") == "Apr 1, Apr 5, Apr 8, May 8" and dates[23] == "Sep 26"
  expect jobs_for(tab, "Mizuna") == [
    "Apr 1: Sow",
    "May 18: Put cage A on at dawn",
    "Jun 17: Take cage A off at dusk",
    "Jul 19: Collect seed",
  ]
  expect jobs_for(tab, "Pak choi")
    == ["Apr 8: Sow", "May 29: Pick the last of it, before it blooms"]
}

test "the sheet says what the plan's faults will cost" {
  tab = open_tab("/")
  expect jobs_for(tab, acorn)[1] == "Sep 21: Collect seed, and label it as possibly crossed"
  select(tab, acorn)
  tab.type("Sow on: month", "Jul")
  expect jobs_for(tab, acorn)[1] == "Nov 21: Seed would be ripe now, but frost comes first"
  tab.type("Sow on: month", "Mar")
  expect jobs_for(tab, acorn) == ["Mar 20: Sow under cover", "Jul 22: Collect seed"]
}

test "the sheet on the page agrees with a walk through the season" (plot: SmallPlot) {
  garden = plot.garden()
  expect open_garden(garden).texts(css(".jobs tbody tr")) == model.job_sheet(garden)
}
