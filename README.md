# Flowering Overlap Planner

A season planner for seed savers. Each variety is a bar along a calendar, from sowing through flowering to ripe seed, and hatching joins any two of one species that would flower together. It runs in the browser, with no server, and keeps the plan there.

It's written in Stet, whose pages are experimental, and has been tried only in Chromium.

## Using it

The page opens on a sample garden with two crossings to solve. **Its timings are illustrative,** and so are those of the suggested varieties.

- **Select a variety** to shade, in green, the sowing dates that avoid crossing and ripen seed before frost.
- **Slide its bar** by dragging, or with the arrow keys. Shift moves a week, and Escape abandons a drag.
- **Cage it, or mark it as picked before it blooms,** in Fig. 2. Each warning also offers the remedies that would work.
- **Set the margin,** the number of cages, the frost dates and the hemisphere along the top.
- **Add, edit or remove varieties.** Undo, or Ctrl+Z, takes a change back.
- **The Garden menu** prints the plan with its list of jobs, saves or opens a file, and starts over.

## The rules that it keeps

These are **proved** for every garden, in site/src/rules:

1. Two plantings are found to cross exactly when they're of one species, neither is caged or picked, and they may flower on the same day, margin included. Each crossing has just the days that the two share.
2. A cage never covers two plantings on one day, margin included, and no planting is in a cage that the grower doesn't own. A cage is refused for no other reason.
3. Moving a planting puts it on the day asked for, and changes nothing about any other.
4. A planting that's grown for seed is found to be late exactly when its stages take more days than are left until the first frost.
5. A sowing date is found to be safe exactly when moving there would leave the planting with no crossing, and with seed that's ripe by the frost.
6. Seed is never counted as true if it flowered in the open beside an uncaged relative.
7. The date that's found for a remedy is the nearest safe one on which the crop can be sown outdoors, and one is found if there is any.

These are **only tested:**

- All that the page draws and says from those answers, including that a frost warning shows while the bar is still being dragged. The tests measure the bars, the hatching and the shading on the screen, and compare them with dates worked out by hand.
- That the controls ask for the right change, and that interrupted drags, undo, two tabs, saving and files work.
- Turning days into dates, matching two spellings of a species, the first day for sowing outdoors, the form's checks, the other remedies and the list of jobs.

## Where the brief was silent

- **The margin** goes on both ends of every flowering, so 3 days asks for 6 clear days between two varieties. It doesn't delay ripening.
- **A cage can be used again** once it comes off. A planting that's moved or edited into another's turn gives up its cage. If a wider margin causes the clash, the one that was added later does. The page says so either way.
- **Frost comes at night,** so seed that's ripe on the day of the first frost is in time.
- **Spring frost** doesn't limit the shading. The page says when a sowing has to start under cover, and never suggests such a date. A hardy species can go out four weeks before a tender one.
- **Each row is a different variety,** so the form refuses a name that's already there.
- **A species** is the first two words of its Latin name, in any case. A misspelled one is a different species, so the form points out any that it hasn't seen. Crosses between species and pollen from other gardens aren't counted.
- **A plan has no year,** and no leap day. A southern one runs from July to June, and changing hemisphere moves every date by about six months. For a biennial, count from the day that it's replanted.

## Working on it

    stet run --watch                  # serves the page, and needs Node 22.15 or later
    stet prove --thorough
    stet test --thorough --scripts    # needs Chromium
    stet release                      # writes the site to site/dist

In site/src, rules/ has no vars or views, plan.stet has the plan's state, figure/ has the drawings, and the other files are the panels around them.

The page uses Stet's look, data table, undo, dialogs, menus, combobox, toasts, tooltips, shortcuts, uploads and icons. It leaves these:

- The data table for Fig. 1, which is a drawing whose hatching runs across rows.
- Sortable, since rows are grouped by species, and a bar slides through dates and not among other bars.
- Zoomable, since a drag there would pan the figure, and here it has to move a bar.
- Panes and tabs, since the figure and its warnings are read together, and flow into one column on a phone or on paper.
