# Reviews

## 2027-01-08, of commit 7009fca

I used the built page in Chromium, and found three bugs.

### What I tried

- 120 random gardens, in both hemispheres, against a model of my own: warnings, tally, safe dates, "Collect seed" jobs, putting off and its Undo, a new margin, and what an accepted proposal may change. Nothing differed.
- Odd entries in "By", with the browser in English and in German, odd names and species, double clicks, Ctrl+Z inside a dialog, two tabs putting off in turn, and six cages lost at once at 390 pixels.
- Files that were cut short, empty, doubled, nested or edited by hand, a saved garden that was cut short, replacing a garden and getting it back, and printing to PDF.
- 80 varieties. A suggestion for ten species took under 2 seconds. With all 80 of one species, loading took 7 seconds and an arrow key took 2.

I didn't try touch, full storage, killing the browser, or whether a proposal is the best one.

### Bugs, worst first

**1. Dropping two files at once loses her garden.**
- Input: move the sample's acorn by a day, so that the garden is hers. Choose "Open a file…", and drop two different saved gardens together. Reload, and choose "Bring back the last garden".
- Right answer: her garden comes back, or else the drop was refused. She replaced it once, and README.md says that the garden that a file replaced is kept, even after a reload.
- What it did: the first file came back. Her own garden was nowhere in the browser's storage. Before the reload, the page said "Undo brings back what you had", twice, but one Undo also gave the first file.

**2. Picking a safe date in Fig. 2 can cost a cage and start a crossing.**
- Input: in the sample, select the Armenian cucumber, which is sown on Jun 1 in cage A. Fig. 2 says that May 10 to Jun 27 is safe. Under "Sow on", choose May, and then 25.
- Right answer: May 25, still in cage A, and still 5 of 9. SPEC.md says that the shaded dates avoid crossing, and the cage is free then, as the mizuna's turn ends on Jun 17. Dragging, Shift+Left, and choosing 25 before May all give that.
- What it did: on choosing May, it said "Armenian cucumber is out of cage A, since another planting needs it then". The cucumber ended on May 25 in the open, crossing with Hale's Best melon, and the tally fell to 3 of 9. One Undo gave May 1, still with no cage.

**3. On paper, no hatching joins the bars that cross.**
- Input: print the sample to a PDF. Use real pages, since the fault doesn't show when a screen only takes on the print styles.
- Right answer: hatching runs from the zucchini to the acorn, and from one corn to the other, as on the screen. SPEC.md says "hatching joins them".
- What it did: each bar had its own patch of hatching, with nothing between the two. It was the same on Letter and A4, with or without backgrounds. The written warnings did print.

### For the owner to decide

I saw each of these. README.md admits them, or they look deliberate, but they could hurt a grower.

- **A species that the catalog lacks can hide a crossing.** "Pole bean (Phaseolus vulgaris)" and "Bush bean (Phaseolus vulgaris)", with the same dates, became two species, and the page said "All clear". "Curcubita pepo" and "acorn squash" cross with nothing either. The only sign is a line of caution while she types.
- **A species that the catalog lacks is taken to be tender,** and she can't say otherwise. Peas on Apr 1 get "Sow under cover". Broad beans that are sown on Mar 1 and flower on Apr 20 are "too early", and don't count as true seed.
- **The margin doesn't delay ripening.** Corn that's ripe on the very day of the first frost is "All clear" with a margin of 21 days.
- **The margin can reach back past a sowing.** With a margin of 21, a picked crop that flowers in 20 days is to be picked on the day that it's sown.
- **An overwintered crop is always late,** as was kale that's sown on Sep 8.
- **Putting off doesn't warn before she confirms.** With the cucumber already sown, from Apr 1 by 23 takes the mizuna's cage and starts a crossing. The form gives only its counts, and the notice comes afterward.
- **Only one garden is kept.** Bare beds, one trial variety, the sample and a reload lose the garden that she began with.
- **A saved garden that can't be read is replaced at her first change.** Its text stays in the browser's storage, but the page can't give it to her.
- **A misspelled field in a file is skipped without a word.** With "isolaton" for "isolation", the file opened with that planting out of its cage.
