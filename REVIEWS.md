# Reviews

## 2027-01-08, of commit 7009fca

I used the built page in Chromium, and found three bugs.

### What I tried

- 120 random gardens, in both hemispheres, against a model of my own: warnings, tally, safe dates, "Collect seed" jobs, putting off and its Undo, a new margin, and what an accepted proposal may change. Nothing differed.
- Odd entries in "By", with the browser in English and in German, odd names and species, double clicks, Ctrl+Z inside a dialog, two tabs putting off in turn, and six cages lost at once at 390 pixels.
- Files that were cut short, empty, doubled, nested or edited by hand, a saved garden that was cut short, replacing a garden and getting it back, and printing to PDF.
- 80 varieties. A suggestion for ten species took under 2 seconds. With all 80 of one species, loading took 7 seconds and an arrow key took 2.

I didn't try touch, full storage, killing the browser, or whether a proposal is the best one.

### Bugs, worst first

**1. Dropping two files at once loses her garden.**
- Input: move the sample's acorn by a day, so that the garden is hers. Choose "Open a file…", and drop two different saved gardens together. Reload, and choose "Bring back the last garden".
- Right answer: her garden comes back, or else the drop was refused. She replaced it once, and README.md says that the garden that a file replaced is kept, even after a reload.
- What it did: the first file came back. Her own garden was nowhere in the browser's storage. Before the reload, the page said "Undo brings back what you had", twice, but one Undo also gave the first file.

**2. Picking a safe date in Fig. 2 can cost a cage and start a crossing.**
- Input: in the sample, select the Armenian cucumber, which is sown on Jun 1 in cage A. Fig. 2 says that May 10 to Jun 27 is safe. Under "Sow on", choose May, and then 25.
- Right answer: May 25, still in cage A, and still 5 of 9. SPEC.md says that the shaded dates avoid crossing, and the cage is free then, as the mizuna's turn ends on Jun 17. Dragging, Shift+Left, and choosing 25 before May all give that.
- What it did: on choosing May, it said "Armenian cucumber is out of cage A, since another planting needs it then". The cucumber ended on May 25 in the open, crossing with Hale's Best melon, and the tally fell to 3 of 9. One Undo gave May 1, still with no cage.

**3. On paper, no hatching joins the bars that cross.**
- Input: print the sample to a PDF. Use real pages, since the fault doesn't show when a screen only takes on the print styles.
- Right answer: hatching runs from the zucchini to the acorn, and from one corn to the other, as on the screen. SPEC.md says "hatching joins them".
- What it did: each bar had its own patch of hatching, with nothing between the two. It was the same on Letter and A4, with or without backgrounds. The written warnings did print.

### For the owner to decide

I saw each of these. README.md admits them, or they look deliberate, but they could hurt a grower.

- **A species that the catalog lacks can hide a crossing.** "Pole bean (Phaseolus vulgaris)" and "Bush bean (Phaseolus vulgaris)", with the same dates, became two species, and the page said "All clear". "Curcubita pepo" and "acorn squash" cross with nothing either. The only sign is a line of caution while she types.
- **A species that the catalog lacks is taken to be tender,** and she can't say otherwise. Peas on Apr 1 get "Sow under cover". Broad beans that are sown on Mar 1 and flower on Apr 20 are "too early", and don't count as true seed.
- **The margin doesn't delay ripening.** Corn that's ripe on the very day of the first frost is "All clear" with a margin of 21 days.
- **The margin can reach back past a sowing.** With a margin of 21, a picked crop that flowers in 20 days is to be picked on the day that it's sown.
- **An overwintered crop is always late,** as was kale that's sown on Sep 8.
- **Putting off doesn't warn before she confirms.** With the cucumber already sown, from Apr 1 by 23 takes the mizuna's cage and starts a crossing. The form gives only its counts, and the notice comes afterward.
- **Only one garden is kept.** Bare beds, one trial variety, the sample and a reload lose the garden that she began with.
- **A saved garden that can't be read is replaced at her first change.** Its text stays in the browser's storage, but the page can't give it to her.
- **A misspelled field in a file is skipped without a word.** With "isolaton" for "isolation", the file opened with that planting out of its cage.

## 2027-01-08, a second review, of commit aaa1081

I used the built page in Chromium, looked where the review above didn't, and found one more bug, a small one. The code hasn't changed since that review, so its three bugs still stand.

### What I tried

- Proposals for 150 random gardens, with up to four varieties of each of three species, against my own search of every arrangement. Each was just the one that README.md describes. One for 40 varieties and eight cages took under a second.
- 1,400 random steps, half of them at 390 pixels. After each, I compared the date fields, the settings and the number of jobs with the saved garden, and checked Undo, Redo and where the hatching ends. Nothing differed.
- Emulated touch: taps, drags, and scrolling from a bar or from the slider. Also a screen 320 pixels wide, a phone on its side, and high contrast.
- Storage that's full or blocked, where she was warned of what wasn't saved. A killed browser, which went back to the garden from before its last changes, as README.md allows. Going Back to the page after another tab had changed the garden.
- Files with a byte order mark, a repeated id or huge ids, and a download with an odd name in it, opened again. Printing in dark mode, and printing 30 varieties.

I didn't try a real phone, a screen reader or another browser.

### The bug

**4. Safe dates vanish while a caged bar is dragged over another's turn in its cage.**
- Input: in the sample, select the Armenian cucumber. Mar 15 to Apr 20 and May 10 to Jun 27 are shaded. Drag its bar to May 9, one day too far, and keep hold of it.
- Right answer: both runs stay shaded. SPEC.md says that the shading shows the dates that would avoid crossing and ripen in time, and May 10 to Jun 27 still would. Sliding back to May 25 in the same drag and letting go keeps cage A, and 5 of 9.
- What it did: all 49 days from May 10 to Jun 27 lost their green, and Fig. 2 said just "Safe to sow Mar 15 to Apr 20". So "slide its start into the green" sends her weeks earlier, under cover, when a safe date is one day away. The green returns once she slides back to May 10 or later.

### For the owner to decide

I saw each of these, and none is in the list above.

- **A cage is offered for flowering that's over, and the seed is then called true.** In the sample, uncage the mizuna, mark it and the raab as already sown, and mark the pak choi as sown on Aug 8. The page takes the days before that to have passed, and the two crossed from May 20 to Jun 17. Yet it offers "Use cage A" and "Pick before it blooms", and "Suggest a plan" cages the raab from May 20. Once she accepts, both jobs read plain "Collect seed".
- **On a phone, a tap that slips moves a sowing by days.** At 390 pixels, a slip of 6 pixels moved the cucumber by 4 days, and one of 9 moved a corn by 7. No notice says so.
- **Arrow keys lose a cage that a drag would keep.** On the cucumber, Shift+Left four times and then Shift+Right four times ends on Jun 1 again, but uncaged, at 3 of 9. There is a notice.
- **A removed variety can be lost, though the page says "Undo brings it back".** Any change in another tab empties this tab's Undo, even while that notice shows. Undo also keeps just 200 steps, and each press of an arrow key is one. README.md mentions neither.
- **In high contrast (forced colors), there's no hatching and no shading.** Each is two bare lines, like those between the months, and the key shows "Could cross" and "Safe to sow" alike. The written warnings and dates remain.
- **Two sowings of one variety are warned of as crossing,** as README.md admits. "Bantam 1" and "Bantam 2", a week apart, give 0 of 2, and she's told to label good seed as possibly crossed.
- **"Zea mays." is refused with the wrong advice.** For the period at its end, she's told to "Write out both words of the Latin name".
