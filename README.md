# Flowering Overlap Planner

A season planner for seed savers. Each variety is a bar along a calendar, from sowing through flowering to ripe seed, and hatching joins any two of one species that would flower together. It runs in the browser, with no server, and keeps the plan there.

It's written in Stet, whose pages are experimental, and has been tried only in Chromium.

## Using it

The page opens on a sample garden with two crossings to solve. **Its timings are illustrative,** and so are those of the suggested varieties.

- **Select a variety** to shade, in green, the sowing dates that avoid crossing, don't flower too early, and ripen seed before frost. The earliest may run off the calendar, and Fig. 2 lists them all. During a drag, both show the dates on which letting go would be safe.
- **Slide its bar** by dragging, or with the arrow keys. Shift moves a week, and Escape abandons a drag. A drag begins once it has gone 5 pixels sideways, and can then come back to a single day.
- **Pick its date** under "Sow on" in Fig. 2, month or day first. A date that she only passes through there costs nothing.
- **Cage it, or mark it as picked before it blooms,** in Fig. 2. Each warning also offers remedies: a safe date outdoors and, for a crossing, a free cage or picking a leafy crop. If it has none for a planting, it says why.
- **Mark it "Already sown",** in Fig. 2, and its date stays put until she unmarks it.
- **Suggest a plan,** beside the tally, proposes dates and cages for the whole garden, to cancel or to accept as one step.
- **Set the margin,** the number of cages, the frost dates and the hemisphere along the top.
- **Add, edit or remove varieties.** Undo, or Ctrl+Z, takes a change back.
- **The Garden menu** prints the plan with its list of jobs, saves or opens a file, and starts over. A drop of several files is refused, and changes nothing.
- **Put off sowings…,** in that menu, moves the sowings from a date on by 1 to 28 days, as one step.
- **Bring back the last garden,** in that menu, restores the one that bare beds, the sample, a file or this command last replaced, settings included, even after a reload. Only one is kept, and never one with no varieties, or the unchanged sample.

## What's already sown

No drag, key, date field, edit, remedy, suggestion or putting off changes a marked planting's day in the season. It has no shading, and its sowing job reads "Already sown". It can still be caged, picked, removed or otherwise edited, and is warned of like any other.

Days before the latest marked sowing have passed, so no remedy or suggestion puts a sowing, a cage's going on or a picking on one, by the dates in the list of jobs. With nothing marked, none has passed. She may still choose one herself, and they're still shaded. She can also cage or pick anything in Fig. 2, to record what she did, and that counts whatever its day.

## Putting off sowings

The form starts at the last spring frost and 7 days, and says how many sowings would move. Those that are planned for that date or later in the season go that many days later, caged and picked crops included. One that's already sown stays, and isn't counted. If any would go past the season's last day, none moves, and the form names the first such row in Fig. 1.

It doesn't look for better dates, so it may end a crossing or start one, and like a drag, it may land on a day that has passed. Plantings that move together keep their turns in a cage. One that moves into the turn of one that stays gives up its cage. The page says so, and also says if seed that was in time now won't ripen before frost.

## How a plan is suggested

It takes the species in Fig. 1's order, and leaves caged and picked plantings alone. In one step, each of a species' open plantings stays, or moves in the open to a date on which it can be sown outdoors, or keeps its date and takes a cage, if the day to put that on hasn't passed. Cages go in row order, each the first that's free.

Every planting that's changed has to come true, and so does every one that did before. The best such arrangement has the most true seed, then the fewest newly caged, the fewest moved, and the fewest days moved. After that, the first row that differs decides: the earlier date, and then the uncaged.

It goes round the species until a round changes nothing, and shows the net change, with each seed crop that still wouldn't come true. Accepting gives exactly that garden. A proposal changes only dates and cages, takes no cage away, and is never applied to a garden that has changed since. None can be asked for under the banner.

## The rules that it keeps

These are **proved** for every garden, in site/src/rules, apart from the parts that say otherwise. A "change" is anything that she does to the garden, other than Undo and Redo.

1. Two plantings are found to cross exactly when they're of one species, neither is caged or picked, and they may flower on the same day, margin included. Each pair is listed once, with just the days that the two share.
2. A cage never covers two plantings on one day, margin included, and no planting is in a cage that the grower doesn't own. A cage is refused for no other reason.
3. Moving a planting puts it on the day asked for, unless it's already sown. It loses its cage only if another needs it then. Moving, adding, editing, marking, caging or removing one changes nothing about any other, and no setting.
4. Changing the margin, the number of cages or the season leaves the other two alone, and adds, removes and moves no planting. A new margin takes a planting's cage exactly when one that was added earlier keeps that cage on a day that both need it. Having fewer cages uncovers just what was in those that went.
5. Each cage that a change takes from a planting unasked is reported once, with a true reason, and no other is.
6. A planting that's grown for seed is found to be late exactly when its stages take more days than are left until the first frost. It's found to be too early exactly when it flowers, without the margin, before its species' first day outdoors, caged or not.
7. A sowing date is found to be safe exactly when the planting isn't already sown, and one move straight there would give it true seed, as in rule 8.
8. A planting's seed is found to be true exactly when it's grown for seed, has no crossing, and is neither too early nor late. So seed is never called true if it may flower in the open beside an uncaged relative, margin included. Adding these up for the tally is only tested.
9. A remedy's date is the nearest safe one that hasn't passed, on which the crop can be sown outdoors, and from which any cage that it keeps can go on in time. One is found if there is any. A crossing's remedies are just that date, the first free cage if there is one, and picking the crop if the catalog calls it leafy. Each of the last two is left out exactly if its day has passed. So no remedy adds a sowing, a caging or a picking to the jobs on a day that has passed.
10. The list of jobs has each job that the plan calls for, once and by date, and no others. It says plain "Collect seed" exactly for true seed, on the day that it's ripe. For other seed, that day's job gives the first that applies of late, too early and crossed. A sowing reads "Already sown" exactly when it's marked. A cage comes off one planting before it goes on another.
11. A row is faulty if it has no name, another row's name, or a species that isn't written out. A garden is found to be faulty exactly when it has such a row, and the row that's named is one of them. The form's check passes no such row, and only adding, editing or replacing the garden could bring one in.
12. An entry that passes the form's check gives a planting with the same sowing date and stages. An edit changes only the row that she opened, while it still has that name, and doesn't move its sowing unless she changed the date.
13. A planting that's marked as already sown keeps its day through every change but removing it or replacing the garden.
14. Accepting a proposal gives exactly the garden that it holds, if the open one is the very one that it was made for. Otherwise it changes nothing.
15. A proposal keeps rule 2, and changes nothing but the dates and cages of plantings that were in the open. So it takes no cage away.
16. Putting off moves each sowing that's on her date or later, and isn't already sown, by exactly the days asked for. If one would pass the season's last day, it changes nothing. One that moves loses its cage exactly when one that stays needs it then. Nothing else changes: no other planting, no setting, and no name, species or stages.

The season is the two frosts and the hemisphere. Days count from midwinter, so a change of hemisphere moves nothing in the sense of rules 4 and 13, yet gives every sowing and both frosts another date.

Rules 3 to 5, 13, 14 and 16 are proved of `Change.applied_to` and `Change.uncovers`, which are what the page calls. The compiler checks that only `plan.apply`, undo and redo save or keep a garden, and only through `plan.save`. The proofs say nothing of a call that panics.

The proofs stop there. REVIEWS.md lists the bugs that were found beyond them, and these are **only tested:**

- All that the page draws and says from those answers, including the banner, the notice of a lost cage, the reason for having no remedy, and that a frost warning shows at once and in sight. The tests measure the bars, the hatching and the shading on the screen, and compare them with dates worked out by hand. test/print.mjs prints to PDFs, and compares their hatching with the screen's. On generated gardens, they compare the page's jobs, warnings and tally with a plain day-by-day model, in site/src/model.tests.
- That each control and remedy asks for the right change, as when setting one frost leaves the other alone. Likewise that slipping clicks, interrupted drags, undo and two tabs work.
- That a date that's shown as safe gives true seed when she drags there, or picks its month and day in either order. Rule 7 is about one move, so this rests on the page starting the move and the shading from the same garden.
- That the form accepts a good entry, and that the row that it saves is the one that she typed and that it checked. Rules 11 and 12 rest on that.
- That a garden comes back the same from a file or after a reload, and that a damaged file is refused.
- That a proposal is the one that "How a plan is suggested" describes, or helps at all. On small generated gardens it's compared with trying every arrangement, in site/src/rules/suggestion_model.tests. That the dialog lists just what the proposal holds is tested on the page.
- What the form for putting off says, including its count and the row that it names, the notices that follow, and that one Undo restores the garden exactly.
- Which garden is kept, that it comes back exactly, that no drop of files loses it, and that she's told if the browser can't keep it.
- That a tab never saves over a garden that it hasn't shown, and that an edit keeps what each tab changed.
- Reading a species from what's typed, telling whether two names or two spellings of a species match, and whether a species is written out. Rule 11 and every crossing rest on those.
- A species' first day outdoors, on which "too early", a remedy's date and "Sow under cover" rest. A species that isn't in the catalog is taken to be tender.
- Turning days into dates, and looking a species up in the catalog.

These are **checked at run time:**

- Every proposal is checked before it's shown: each planting that it changes comes true, so does each that did before, nothing moves to a day that has passed or needs cover, and no new cage goes on too late. It's proved that none can skip this check, and that one which passes adds no sowing, caging or picking on a day that has passed. One that failed would be an error, and change nothing.
- A garden that's read from a file or from the browser is refused if it has a number out of range, or breaks rule 2. Not all damage is noticed: a planting whose cage is missing from the file, or under a misspelled field, opens uncaged. It's proved that a file that can be read opens unaltered, faulty rows and all, unless it has run out of ids.
- The open garden is checked for a faulty row, however it arrived. It isn't refused for one, since she'd lose her plan. A banner names the row to mend, and while that shows, the page never says "All clear".

## Where the brief was silent

- **The margin** goes on both ends of every flowering, so 3 days asks for 6 clear days between two varieties.
- **A cage can be used again** once it comes off. A planting that's moved or edited into another's turn gives up its cage. If a wider margin causes the clash, the one that was added later does. The page says so either way.
- **Each choice under "Sow on" is saved at once.** If it's in another's turn, the planting gives up its cage and the page says so, but she may be halfway through a date. So until she changes or selects something else, or reloads, the shading stays as it was, and the planting's next move, by any of the fields, a drag or a key, starts from before that choice. It replaces that step in Undo, and takes back the notice.
- **Frost comes at night,** so seed that's ripe on the day of the first frost is in time.
- **Spring frost** limits when a crop may flower, and not when it's sown. The page says when a sowing has to start under cover, and never suggests such a date. A planting that's too early still crosses with others, and still uses its cage. A hardy species can go out four weeks before a tender one.
- **Each row is a different variety,** so the form refuses a name that's already there. Names that differ only in case, or in the spaces between their words, are one name.
- **A species** is the first two words of its Latin name, in any case. Brackets, other marks around it and invisible characters are ignored, and the form refuses a known species that comes after other words. A misspelled one is a different species, so the form points out any that it hasn't seen. Crosses between species and pollen from other gardens aren't counted.
- **The last garden** is kept again if she undoes bringing it back. Any other undo leaves it alone, and redoing a replacement keeps what that replaces. The sample counts as unchanged if its rows and settings are as they began. If the browser can't keep a garden, it's replaced all the same, Undo still works, and the warning stays until she dismisses it.
- **Tabs share one garden.** An edit saves just the fields that she changed, or is added as a new variety if another tab has removed or renamed the row. A tab that slept through a change refuses the first thing that it's asked, says why, and catches up.
- **Any marked planting dates the garden,** even one that's caged or picked. An unmarked one whose day has passed may stay there, or be caged or picked if there's still time.
- **A proposal whose garden has changed** is withdrawn, and "Suggest again" takes the place of "Accept". If another tab marks a planting while its form is open, the form goes back to the marked date.
- **A date that doesn't fit beside its bar** goes under its icon. It's left out only while a drag has taken that end of the bar off the calendar.
- **A plan has no year,** and no leap day. A southern one runs from July to June, and changing hemisphere moves every date by about six months. For a biennial, count from the day that it's replanted.

## Limits

- **A suggestion leaves alone a species that has more than eight open plantings,** and says so.
- **A better plan than the suggested one may exist,** since earlier species get first call on the cages.
- **The margin doesn't delay ripening.** Seed that's ripe on the frost date is in time, though flowering that lingers might not be.
- **The margin may reach past the sowing or ripe seed,** if it's longer than a stage. A crossing can then be found, or a cage booked, on days when the crop isn't in the ground, and a picking may fall on the day of sowing.
- **A new species gets a line of caution, and no further check.** "Curcubita pepo", "acorn squash" or a botanical synonym then crosses with nothing. "Pole bean (Phaseolus vulgaris)" and "Bush bean (Phaseolus vulgaris)" are two species, since the catalog lacks that one.
- **A species that the catalog lacks is taken to be tender,** and she can't say otherwise. Peas or broad beans may then be told to start under cover, or be called too early.
- **"Zea mays." is refused for its period,** with advice to write out both words.
- **Overwintered crops and repeat sowings aren't supported.** The first are always called late. The second need two names, and are then warned of as crossing.
- **Putting off doesn't warn before she confirms.** A lost cage, a new crossing or late seed shows only afterward.
- **On a phone, a tap that slips 5 pixels is a drag,** and moves a sowing by several days with no notice.
- **Arrow keys lose a cage that a drag would keep.** Each press is a move, so stepping through another's turn gives the cage up, with a notice.
- **Undo keeps 200 steps,** and each press of an arrow key is one. A change in another tab empties it, so a removed variety can be lost even while the page says that Undo brings it back.
- **Only one garden is kept.** If the one that replaced hers is replaced in turn, as by opening a second file later, it's kept in place of hers, unless it's bare or the unchanged sample. Hers is then only in Undo, until a reload.
- **A saved garden that can't be read isn't recovered,** and is replaced at her first change. Nor are the last minute's changes recovered, if the browser is killed.
- **A misspelled field in a file is skipped without a word,** so a planting may open out of its cage.
- **In high contrast (forced colors), there's no hatching or shading,** only their edges. The written warnings and dates remain.

## Working on it

    stet run --watch                  # serves the page, and needs Node 22.15 or later
    stet prove --thorough
    stet test --thorough --scripts    # needs Chromium and Node
    stet release                      # writes the site to site/dist

In site/src, rules/ has no vars or views, plan.stet has the plan's state, figure/ has the drawings, and the other files are the panels around them.

The page uses Stet's look, data table, undo, dialogs, menus, combobox, toasts, tooltips, shortcuts, uploads and icons. It leaves these:

- The data table for Fig. 1, which is a drawing whose hatching runs across rows, and for a proposal, which is a few sentences with nothing to sort.
- Sortable, since rows are grouped by species, and a bar slides through dates and not among other bars.
- Zoomable, since a drag there would pan the figure, and here it has to move a bar.
- Panes and tabs, since the figure and its warnings are read together, and flow into one column on a phone or on paper.
