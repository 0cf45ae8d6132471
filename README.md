# Flowering Overlap Planner

This planner is for a grower who saves seed from several varieties in one small garden. Two varieties of one species can cross if they flower together, and then their seed won't come true next year. The planner shows you which of yours would, and helps you keep them apart with a different sowing date, an isolation cage or an early harvest. It runs in your browser, with no server, and keeps your plan there.

## Starting it

You need Stet, which is the language that it's written in, and Node 22.15 or later. Run this in the project's folder, and then open http://127.0.0.1:8080 in your browser.

    stet run --watch

Stet's pages are experimental, and this one has been tried only in Chromium.

## Clearing the sample's two crossings

The page opens on a sample garden. Its timings are illustrative, as are those of the varieties that "Add variety" lists, so correct them from your own records. If you have already changed the garden, open the **Garden** menu and choose **Go back to the sample**.

1. Look at Fig. 1. Each variety is a bar that runs from sowing through flowering to ripe seed, and red hatching joins any two that could cross. The tally, under "Will the seed come true?", reads "5 of 9". Below it are two warnings: "Black Beauty zucchini can cross with Table Queen acorn" and "Golden Bantam corn can cross with Dakota Black popcorn".
2. Click the name **Table Queen acorn** in Fig. 1. Its safe sowing dates are shaded green, and Fig. 2 opens and says "Safe to sow Mar 2 to Mar 30 or Jun 3 to Jun 18."
3. Each warning offers remedies. In the first, under the acorn's name, press **Sow 14 days later**. The acorn moves from May 20 to Jun 3, that warning goes, and the tally reads "7 of 9".
4. In the warning that's left, under Golden Bantam corn, press **Use cage B**. The tally reads "9 of 9" and "All clear". Table 1, which lists the season's jobs, now has "Put cage B on at dawn" on Jul 8, and "Take cage B off at dusk" on Jul 27.
5. To let the planner do the work instead, press **Undo** twice, which is the arrow at the top that curls to the left. Then press **Suggest a plan**. It proposes moving the zucchini to Apr 26 and Golden Bantam corn to Apr 30. Press **Accept**, and the tally reads "9 of 9" again.

For your own garden, choose **Start with bare beds** from the Garden menu, and press **Add variety**. Set your frost dates, your hemisphere, your number of cages and the margin along the top. The margin allows for flowering that comes early or lingers. In Fig. 2 you can edit or remove a variety, cage it, mark it as picked before it blooms, or tick **Already sown**. The Garden menu also prints the plan with its jobs, and saves it to a file.

## What is proved

These rules are proved for every garden, in site/src/rules. They use a few words in a fixed sense.

- A **change** is anything that you do to the garden, other than Undo and Redo.
- The **margin** goes on both ends of every flowering, so 3 days asks for 6 clear days between two varieties.
- The **season** is the two frosts and the hemisphere. Days count from midwinter, so a change of hemisphere moves nothing in the sense of rules 4 and 13, yet it shifts the date of every sowing and both frosts by about six months.
- A day has **passed** if it's before the latest sowing that's marked "Already sown", even that of a caged or picked crop. With nothing marked, no day has passed.
- A **proposal** is what "Suggest a plan" shows.

1. Two plantings are found to cross exactly when they're of one species, neither is caged or picked, and they may flower on the same day, margin included. Each pair is listed once, with just the days that the two share.
2. A cage never covers two plantings on one day, margin included, and no planting is in a cage that you don't own. A cage is refused for no other reason, so it can be used again once it comes off.
3. Moving a planting puts it on the day asked for, apart from rule 13. One that's moved or edited loses its cage only if another needs it then. Moving, adding, editing, marking, caging or removing one changes nothing about any other, and no setting.
4. Changing the margin, the number of cages or the season leaves the other two alone, and adds, removes and moves no planting. A new margin takes a planting's cage exactly when one that was added earlier keeps that cage on a day that both need it. Having fewer cages uncovers just what was in those that went.
5. Each cage that a change takes from a planting unasked is reported once, with a true reason, and no other is.
6. A planting that's grown for seed is found to be late exactly when its stages take more days than are left until the first frost. Frost comes at night, so seed that's ripe on that very day is in time. It's found to be too early exactly when it flowers, without the margin, before its species' first day outdoors, caged or not. One that's too early still crosses with others, and still uses its cage.
7. A sowing date is found to be safe exactly when the planting isn't already sown, and one move straight there would give it true seed.
8. A planting's seed is found to be true exactly when it's grown for seed, has no crossing, and is neither too early nor late. So seed is never called true if it may flower in the open beside an uncaged relative, margin included.
9. A remedy's date is the nearest safe one that hasn't passed, on which the crop can be sown outdoors, and from which any cage that it keeps can go on in time. One is found if there is any, and it's the only remedy for a frost warning. A crossing's remedies are just that date, the first free cage if there is one, and picking the crop if the catalog calls it leafy. Each of the last two is left out exactly if its day has passed. So no remedy adds a sowing, a caging or a picking to the jobs on a day that has passed.
10. The list of jobs has each job that the plan calls for, once and by date, and no others. It says plain "Collect seed" exactly for true seed, on the day that it's ripe. For other seed, that day's job gives the first that applies of late, too early and crossed. A sowing reads "Already sown" exactly when it's marked. A cage comes off one planting before it goes on another.
11. A row is faulty if it has no name, another row's name, or a species that isn't written out. A garden is found to be faulty exactly when it has such a row, and the row that's named is one of them. The form's check passes no such row, and only adding, editing or replacing the garden could bring one in.
12. An entry that passes the form's check gives a planting with the same sowing date and stages. An edit changes only the row that you opened, while it still has that name, and doesn't move its sowing unless you changed the date.
13. A planting that's marked as already sown keeps its day through every change but removing it or replacing the garden. It can still be unmarked, caged, picked or otherwise edited, and is warned of like any other.
14. Accepting a proposal gives exactly the garden that it holds, if the open one is the very one that it was made for. Otherwise it changes nothing.
15. A proposal keeps rule 2, and changes nothing but the dates and cages of plantings that were in the open. So it takes no cage away.
16. Putting off moves each sowing that's on your date or later, and isn't already sown, by exactly the days asked for, even if it's caged or picked. If one would pass the season's last day, it changes nothing. One that moves loses its cage exactly when one that stays needs it then, so those that move together keep their turns. Nothing else changes: no other planting, no setting, and no name, species or stages.

Rules 3 to 5, 13, 14 and 16 are proved of `Change.applied_to` and `Change.uncovers`, which are what the page calls. The compiler checks that a garden is saved or kept only by a change, an undo or a redo, and only through `store.save`. The proofs say nothing of a call that panics.

## What is checked at run time

- **Every proposal** is checked before it's shown. Each planting that it changes has to come true, and so does each that did before. Nothing may move to a day that has passed or needs cover, and no new cage may go on too late. It's proved that none can skip this check, and that one which passes adds no sowing, caging or picking on a day that has passed. One that failed would be an error, and change nothing.
- **A garden that's read** from a file or from the browser is refused if it has a number out of range, or breaks rule 2. It's proved that a file that can be read opens unaltered, faulty rows and all, unless it has run out of ids.
- **The open garden** is checked for a faulty row, however it arrived. It isn't refused for one, since you'd lose your plan. A banner names the row to mend. While that shows, the page never says "All clear", and you can't ask for a proposal.

## What is only tested

The proofs stop at the rules' answers. All that the page draws and says from those is only tested, including the tally's sum, the banner, the notice of a lost cage, the reason that a warning gives for having no remedy, and that a frost warning shows at once and in sight. So is that each control and remedy asks for the right change, and so is every rule in this section.

The tests measure the bars, the hatching and the shading on the screen, and compare them with dates worked out by hand. test/print.mjs prints to PDFs, and compares their hatching with the screen's. On generated gardens, the page's jobs, warnings and tally are compared with a plain day-by-day model, in site/src/model.tests.

One rule has no test, and was **only checked by hand:** a file that's dropped while another is being read takes that one's place.

### Moving a sowing

- You can drag a bar, and a drag that's interrupted, or abandoned with Escape, changes nothing. A drag begins once it has gone 5 pixels sideways, and can then come back to a single day. The arrow keys move a bar by a day, or with Shift by a week. You can also choose a date under "Sow on" in Fig. 2, month or day first.
- Fig. 2 lists every safe date, though the earliest may run off the calendar. During a drag, both figures show the dates on which letting go would be safe. A date that's shown as safe gives true seed however you move there, which rests on the page starting the move and the shading from the same garden.
- Each choice under "Sow on" is saved at once, so you may lose a cage to a date that you're only passing through. The notice of that has a "Move it back" button. Until you change or select something else, or reload, the shading stays as it was, and the planting's next move, by any of the fields, a drag or a key, starts from before that choice. It replaces that step in Undo, and takes back the notice.
- Days that have passed limit only remedies and proposals. They're still shaded, and you may move or put off a sowing to one. An unmarked planting whose day has passed may stay there, and is still offered a cage or picking if there's time. In Fig. 2 you can cage or pick anything, to record what you did, and that counts whatever its day.
- Of two dates that are equally near, a remedy offers the earlier.

### How a plan is suggested

The planner takes the species in Fig. 1's order. In one step, each of a species' open plantings stays, or moves in the open, or keeps its date and takes a cage. Cages go in row order, each the first that's free.

Of the arrangements that would pass the check at run time, the best has the most true seed, then the fewest newly caged, the fewest moved, and the fewest days moved. After that, the first row that differs decides: the earlier date, and then the uncaged.

It goes round the species until a round changes nothing. The dialog lists the net change, and each seed crop that still wouldn't come true. Accepting is one step to undo. If the garden changes first, the proposal is withdrawn, and "Suggest again" takes the place of "Accept".

That a proposal is this one, or helps at all, is tested on small generated gardens against trying every arrangement, in site/src/rules/proposal_model.tests.

### Putting off sowings

"Put off sowings…", in the Garden menu, takes a date and from 1 to 28 days, and starts at the last spring frost and 7. It says how many sowings would move, or names the first row in Fig. 1 that would go past the season's last day. It doesn't look for better dates, so it may end a crossing or start one. The page says if seed that was in time now won't ripen before frost, and one Undo restores the garden exactly.

### Saving, Undo and tabs

- A garden comes back the same from a file or after a reload, and a damaged file is refused. So is a drop of several files, which changes nothing. No drop of files loses your garden.
- Undo, or Ctrl+Z, takes a change back.
- "Bring back the last garden" restores exactly the one that bare beds, the sample, a file or this command last replaced, settings included, even after a reload. A garden isn't kept if it has no varieties, or if it's the sample with its rows and settings as they began.
- The last garden is kept again if you undo bringing it back. Any other undo leaves it alone, and redoing a replacement keeps what that replaces. If the browser can't keep a garden, it's replaced all the same, Undo still works, and a warning stays until you dismiss it.
- Tabs share one garden, and none saves over a garden that it hasn't shown. A tab that slept through a change refuses the first thing that it's asked, says why, and catches up.
- An edit saves just the fields that you changed, or is added as a new variety if another tab has removed or renamed the row. If another tab marks a planting while its form is open, the form goes back to the marked date.

### Names, species and dates

The proved rules rest on these, and on two more jobs that are only tested: turning days into dates, and looking a species up in the catalog.

- The form accepts a good entry, and the row that it saves is the one that you typed and that it checked.
- Each row is a different variety. Names that differ only in case, or in the spaces between their words, are one name.
- A species is the first two words of its Latin name, in any case, and both have to be written out. Brackets, other marks around it and invisible characters are ignored, and the form refuses a known species that comes after other words.
- The catalog says which species are leafy, and which are hardy. A tender one's first day outdoors is the day after the last spring frost, and a hardy one's is four weeks sooner. You may sow before that day, and the page then says to start it under cover.
- A plan has no year, and no leap day. A southern one runs from July to June. For a biennial, count from the day that it's replanted.
- A date that doesn't fit beside its bar goes under its icon. It's left out only while a drag has taken that end of the bar off the calendar.

## Limits

- **Crosses between species, and pollen from other gardens, aren't counted.**
- **A proposal leaves alone a species that has more than eight open plantings,** and says so.
- **A better plan than the proposal may exist,** since earlier species get first call on the cages.
- **The margin doesn't delay ripening.** Seed that's just in time might not be, if its flowering lingers.
- **The margin may reach past the sowing or ripe seed,** if it's longer than a stage. A crossing can then be found, or a cage booked, on days when the crop isn't in the ground, and a picking may fall on the day of sowing.
- **A species that the form hasn't seen gets a line of caution, and no further check.** "Curcubita pepo", "acorn squash" or a botanical synonym then crosses with nothing. "Pole bean (Phaseolus vulgaris)" and "Bush bean (Phaseolus vulgaris)" are two species, since the catalog lacks that one.
- **A species that the catalog lacks is taken to be tender,** and you can't say otherwise. Peas or broad beans may then be told to start under cover, or be called too early.
- **"Zea mays." is refused for its period,** with advice to write out both words.
- **Overwintered crops and repeat sowings aren't supported.** The first are always called late. The second need two names, and are then warned of as crossing.
- **Putting off doesn't warn before you confirm.** A lost cage, a new crossing or late seed shows only afterward.
- **On a phone, a tap that slips can count as a drag,** and move a sowing by several days with no notice.
- **Arrow keys lose a cage that a drag would keep.** Each press is a move, so stepping through another's turn gives the cage up.
- **Undo keeps 200 steps,** and each press of an arrow key is one. A change in another tab empties it, so a removed variety can be lost even while the page says that Undo brings it back.
- **Only one garden is kept.** If the one that replaced yours is replaced and kept in turn, as by opening a second file later, yours is then only in Undo, until a reload.
- **A saved garden that can't be read isn't recovered,** and is replaced at your first change. Nor are the last minute's changes recovered, if the browser is killed.
- **Not all damage to a file is noticed.** A misspelled field is skipped without a word, so a planting whose cage is under one, or is missing, opens uncaged.
- **In high contrast (forced colors), there's no hatching or shading,** only their edges. The written warnings and dates remain.

## Working on it

    stet prove --thorough
    stet test --thorough --scripts    # needs Chromium and Node
    stet release                      # writes the site to site/dist

The code is in site/src. The files at its top are the page and its panels, and the rest is in four folders.

- rules/ has the rules and their claims, and no vars or views. Spec functions and the two slow models may look like copies of the code that they check. Keep them apart from it, so that one slip can't change both.
- state/ has what the page remembers. Start at plan.stet, or at moves.stet to follow a date under "Sow on".
- figure/ has the drawings, and the gesture that slides a bar.
- helpers/ has what the page tests share.

The page uses Stet's look, data table, undo, dialogs, menus, combobox, toasts, tooltips, shortcuts, uploads and icons. It leaves these:

- The data table for Fig. 1, which is a drawing whose hatching runs across rows, and for a proposal, which is a few sentences with nothing to sort.
- Sortable, since rows are grouped by species, and a bar slides through dates and not among other bars.
- Zoomable, since a drag there would pan the figure, and here it has to move a bar.
- Panes and tabs, since the figure and its warnings are read together, and flow into one column on a phone or on paper.
