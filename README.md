# Experiment Results by Segment

It's easy to slice an A/B test until something looks like a win. This page lets you slice as freely as you like, but it lists every slice that you examine, and it asks for stronger evidence as that list grows. It has five invented experiments on a checkout, so you can find out afterward which of your wins were real.

A **slice** is a choice of visitors, such as those on phones. Its **p-value** is how often chance alone would give so large a gap between versions A and B. To win, a slice needs a p-value within **the bar**, which starts at 0.05 and is made stricter by Holm's correction. A **run** is one batch of about 40,000 visitors to an experiment, and a **retest** tries a run's findings again on fresh ones.

The page also watches for three traps. A slice is **lopsided** if its visitors were split between A and B too unevenly for a fair coin. A filter is **biased** if it depends on what visitors did after they were given a version. The page **withholds** its verdict on either. A lead **fades** if it's clear in the first week and then drops, and a win with such a lead is **marked**.

## Start it

You need Stet, and Node 22.15 or later. Run this in the project's folder, and open http://127.0.0.1:8080.

    stet run --watch

## From a click to a retest

The browser remembers your work, so use a new private window to get these figures.

1. The page opens on the Green button experiment, and on the slice called Everyone. B is ahead by 0.7 points, and the headline is "No clear difference".
2. Click **Phone**. B is ahead by 1.6 points, with a p-value of 0.020. The bar is 0.050, so the headline is "B wins".
3. Click **Desktop**. The list now has three slices, and the bar is 0.017. Phone loses its win, and is "Short of the bar".
4. Press **Plan a retest**, tick Phone, and press **Start the retest**. Among the fresh visitors, B is ahead by only 0.1 points, with a p-value of 0.93. The outcome is "Overstated".
5. Press **Reveal the truth**. The color does nothing, so a plain 0.05 declared 1 false win, and this page declared none. Press **Close**.
6. Now try a real effect. Choose **Roomy layout** and click **Tablet**, where B wins by 8.0 points. Retest Tablet in the same way. B is ahead by 7.5 points, and the outcome is "B confirmed".

To see how quickly luck turns up, press **Hunt for a win**, which tries one slice after another for you.

## What's proved, and what's only tested

The proofs cover the functions that keep the lists and work out the answers. They hold whenever such a function gives an answer, and don't promise that it can't crash. The names in parentheses are the files that have them.

### Proved

- **Revisiting a slice never counts again.** Two choices of filters are the same slice just when they would let in the same visitors. A list never has a slice twice, and always has the one on show. (slice, ledger)
- **Nothing erases a list, not even clearing the filters.** A new slice goes on the end of its run's list, and changes no other. No change that the page can ask for removes or reorders slices, and merging in an earlier copy of the lists puts all of its slices back. (ledger, notebook)
- **Each slice is judged by its own visitors.** The slice for one bar of a chart has just that bar's visitors. A slice's totals are those that counting one by one gives, and its estimate and p-value come from them. That p-value is 1 if the rates tie, or the verdict is withheld. (slice, population, review)
- **The verdicts only tighten.** The bar is Holm's for the whole list, and a slice has a winner just when it clears that bar. The winner's rate is strictly higher. A new slice never eases the bar, gives a listed slice a winner, or changes which version won. (holm, review)
- **Nothing lopsided or biased wins.** A winner's slice and its whole run pass the checks on the split, so its split is never as bad as 62 to 38, nor 52 to 48 from 7,000 visitors up. Who is in it depends only on their device, country and signup month. (obstacles, review)
- **A verdict is only withheld for a true reason.** An unbiased slice with enough visitors gets one if its split and the run's are within three standard deviations of even, and every device, country and month is within five. (obstacles, review)
- **A run keeps its one retest.** No change that the page can ask for alters or removes a plan. A run only gets one by starting a retest of listed slices, from a link, or by having a lost one put back. A retest changes no list, p-value, bar or verdict. The limits below say how two tabs can still start rival plans. (ledger, notebook, review)
- **A slice is confirmed only if the same version wins again.** Its rate is strictly higher both times, and the slice passes every check both times. What's offered, the p-values, the bar, and whether a slice is confirmed or withheld all follow the rules below. The run number that's given for the fresh visitors is one that can't be opened. (retest)
- **A win or a confirmation is marked for its own fading lead.** Given what the check for fading finds, the mark follows the rules below. It changes no p-value, bar or winner. (marks, review, retest)
- **The rows and the words agree with the answers.** Each listed or planned slice has a row, with its own verdict or outcome, and its own p-value unless that's withheld. A retest's row has its own fresh figures. Before rounding, the "Holm p" column is 0.05 or less just where there's a winner. Only a win or a confirmation is worded as one, with the right version and mark, and it's green just when it has no mark. A split's tag agrees with its check. (holm, listing, wording)
- **A link hides no slice.** Its text reads back as the same run, list, slice and plan, and is refused if any of its end is lost. Adding it to a reader's lists shows that run and slice, gives the run just the sender's slices and the reader's, and touches no other run. A new reader gets the sender's order. (link, ledger, notebook)
- **A hunt never moves the page off a link.** Its step changes nothing if a link has been opened since it began. Merging two copies of the lists ends on the run and slice of the one that has opened more links. (notebook)
- **New visitors never reuse a run.** Adding a run never crashes, and gives one that had no list, unless the experiment already has its last. (notebook)

### Only tested

- **Everything on the screen is only tested,** including slices' names, rounding, the list's order and its "B − A" column. Most of the tests' figures were worked out separately in Python, or given by the owner.
- **So is how the page feeds the rules.** That covers which slice a click, a touch or a key picks, which visitors a run or a retest gets, and that the ticked slices become the plan.
- **So are reloading, several tabs and a full disk.** The compiler checks that one function does all of the saving, and that function is proved to merge and to apply the change that it's given. No proof stops it from doing more.
- **So are copying and opening a link,** with its warnings, the retest that it brings, and any damage other than losing its end.
- **So are the formulas** for estimates, p-values, intervals and the check for fading. The proofs use the same formulas, so they wouldn't notice a wrong one. The same goes for the counts by day, and for who is in a slice of several bars.
- **So is the rest:** the invented visitors, the hunt, the truth's scores, a Holm p's exact value, and a retest's other outcomes and figures.

In the tests, over 200 runs in which B does nothing, a fixed list of 40 slices fools a plain 0.05 in more than 140, and this page in no more than 16. Retesting the luckiest of a hunt's 147 slices confirms it in no more than 10.

## The rules

These add to what's proved above.

### Picking a slice

Click a chart's bar to pick it, and click it again to let go. Tick or Shift-click bars to combine them. The charts only count visitors, since a chart of who bought would show many slices without listing them.

Drag across the months to pick a range, or hold Shift and press the arrow keys on a month. Only the range that you end on counts, and Escape abandons it. If Shift is held when a drag ends, its months are added to those that are picked, as one slice. The chart lights the months that it would pick, and a drag that ends where it began is a click.

A touch that only scrolls, stops or zooms the page picks nothing, and nor does one that a second finger joins anywhere on the page. On the months, a finger or a pen is dragging once it has slid more than 15 pixels sideways. Short of that, it picks only if the browser takes it for a tap. The second half of a double tap that closes a dialog presses nothing.

**Hunt for a win** tries devices, countries, months and pairs of them in a fixed order, and they all count. It stops at the first that a plain 0.05 would call a win, even if the page withholds that verdict. It also stops when you pick a slice or a run, plan a retest or open a link, and when another tab saves.

### Verdicts

Everyone is the first slice, and counts like any other. Each slice gets a two-sided z-test of the difference in rates, and the first of these verdicts that fits.

| Verdict | When it's given |
|-|-|
| Biased filter | The slice filters on promo code or checkout pace. |
| Lopsided | A fair coin would give its split, or the whole run's, less than once in 1,000 times. Or any one device, country or month is more than five standard deviations from even. A small slice can share such a fault without showing it. |
| Too few | A version lacks 100 visitors, with 10 who bought and 10 who didn't. |
| Unclear | Its p-value is above 0.05. |
| Short of the bar | It would have won alone, but it misses the bar. |
| B wins, or A wins | It clears the bar. |

The first three verdicts are the withheld ones. Such a slice still counts toward the bar, and keeps its rates, and its difference and 95% interval if it has enough visitors. Any other slice also has an interval that's widened to the bar, which leaves out zero just when the slice wins. The tag on a slice's split is "Too few" if nobody is in it, and otherwise "Lopsided" or "Looks fair".

The page gives one notice when a new slice costs others their wins. Sorting by Verdict gives B's wins, A's wins, "Short of the bar", "Unclear" and then the withheld slices.

### Fading

A lead fades if days 1–7 show a difference and it then drops, each at the 1% level. The fading panel says "Fades" of either version's lead, whatever the verdict, and says whose it was. The days in its chart get no verdict, and don't count as slices.

A win that fades is still a win, but it's marked wherever it's named. It's "B wins, fades" if B's early lead fades in that slice. Otherwise it's "B wins, may fade" if B's early lead fades in Everyone, even if the slice is too small for its own check, and the panel then says why. The same goes for A. The other version's lead never marks a win.

### Runs

**New visitors** starts the run after the highest that you have, with its own list, and you can go back to any lower run. Choosing an experiment opens its highest run. The button is disabled once an experiment has run 9,999. The first runs of Green button and Roomy layout were chosen to have lucky slices close at hand, and later runs are left to chance.

**Reveal the truth** says what B really does. It counts the false and real wins by a plain 0.05, by this page, and by the retest if there was one.

### Retests

A plan offers the listed slices that have a winner or are short of the bar. Each shows the smallest difference that a retest would find four times in five. That's (z + 0.8416) × its standard error, where z is the two-sided cutoff for 0.05 ÷ the number ticked, or ÷ 1 if none is. Nothing is used up or revealed until you start, which takes at least one tick, and later slices can't join.

Run N is retested on the visitors that run N + 10,000 would have, and only the planned slices show any of their figures. A slice's p-value comes from those visitors alone. It's 1 if the slice is withheld or wasn't a finding, or unless the version that first led leads again. Holm's correction covers the whole plan and nothing else, and the outcome is the first of these that fits.

| Outcome | When it's given |
|-|-|
| Biased filter, Lopsided or Too few | The fresh visitors fail that check, as a run's would. |
| B confirmed, or A confirmed | The slice clears the retest's bar. It's marked "fades" if that version's lead in the slice fades in the run or the retest, and otherwise "may fade" if its lead in Everyone does. |
| Overstated | The first difference favors its leader by more than the whole fresh 95% interval does, before rounding. |
| Inconclusive | Nothing above fits. |

The outcome stays beside the slice's verdict, even if the slice loses its win. If you've retested a slice in several runs of an experiment, its row says how many of them confirmed that row's version.

### Links

**Copy link** copies the experiment, the run, the slice on show, the run's list and any retest's plan. That's all after the `#`, so no server sees it. Copying changes nothing, and if the browser refuses, the page shows the link to copy by hand.

Opening a link works out every figure afresh, and saves what it brings. The link then leaves the address, so a reload stays where you are. If you've already worked on that run, your slices stay first and the link's others follow. You keep your own retest if you have one, and otherwise the link's becomes the run's one retest. The page warns you if you have other slices or another retest, since you may not see what the sender did.

Anything after a `#` is taken for a link. One that's cut short or damaged changes nothing, and the page says "This link couldn't be read."

### Saving, and several tabs

The browser keeps every run's list and retest. If any of that is damaged, or has a run number outside 1 to 9,999, the page starts all of it afresh and says so. A retest is saved with the versions that it confirmed, but only for the count over several runs.

Tabs share their lists, and follow each other to the same run and slice. While a tab is open, it puts back any slices, retest or link that another tab saves over. So if you open a link while another window is hunting, both end on the link, and the hunt's slices stay listed.

An open plan saves nothing, so another tab's hunt goes on, and the plan offers what that finds. The plan closes if another tab starts that retest or changes the run.

### How it's drawn

P-values have two significant digits, and percentages have one decimal place. A p-value, the bar, a split or an interval gets more where it would otherwise seem to be on the wrong side of its limit. In the list, "Retest:" and its outcome share a line in a window that's at least 1,360 pixels wide.

With forced colors, the charts use the system's. B's bars have the color of text, and A's are halfway between that and the background. Picked bars and the current row's name are highlighted, and no bar is dimmed.

## Limits

**Statistics**

- Holm's 5% is for a list that's chosen in advance. Where B does nothing, about one hunt in nine ends in a false win, and the truth's dialog warns of that.
- The checks for fading and for lopsided splits aren't corrected for the number of slices.
- The widened intervals aren't simultaneous confidence intervals.
- Everyone who retests a run gets the same visitors, so a link opened in another browser can preview a retest.

**Links**

- A link is a snapshot of one run. It doesn't hold the sender's other retests, how the list was sorted, or a warning that their lists were lost.
- Opening one can't be undone. It may use up that run's retest, and a link to run 9,999 leaves that experiment no new visitors.
- After the `#` it has 38 characters, and 5 more for each listed slice and each planned one. That's about 2,500 for 500 slices, which is more than some chat programs allow. The page sets no limit, and opens 5,000 slices in a few seconds.
- Its checksum catches accidents, and not cheating. A link made by hand can leave slices out, but can't make up a figure or an outcome. It can plan a slice that's never offered, though such a slice is never confirmed.
- A link that has lost its `#` is just the page's address, and gets no warning. One that's cut just after its `#` gets no warning in a tab that has the page open.
- A link's warning stays when the reader moves to another run or experiment. It goes at a reload, and so does the warning about lost lists.

**Saving**

- A browser that's killed may lose the last minute's work.
- On a full disk, new work is shown, but it's lost at a reload unless there has been room to save it. A second tab doesn't learn of the first's slices, and may show a win that the first has lost.
- Two tabs can start different retests of a run in the same instant, or while the disk is full. They settle on the one that's saved last, though the other's outcomes may have been seen.
- A tab that's still running an older version of the page may drop the retests, or the count of links, when it saves. An open newer tab puts them back, and may pull the older one to its own slice until that's reloaded.

**Browsers**

- Stet's pages are experimental, and this one has only been tried in Chromium. Touch and forced colors were only tried in its emulation.
- A sideways slide on the months is a drag even while the page is zoomed, so pan with two fingers there.
- A mouse's double click on a dialog's Close picks a month that's under it. That has only been seen in a narrow window, scrolled just so.
- With forced colors, a dot doesn't show its verdict, though the list has it in words.

## Working on the code

    stet prove          # proves the claims
    stet test --scripts # runs the tests and the scripts in test/, which need Chromium
    stet release        # writes the site to site/dist

The code is in site/src, and a file's tests are beside it.

| Where | What it does |
|-|-|
| rules/ | These plain functions have most of the claims. A slice's `evidence` is checked for `obstacles`, and is then judged by `review` or `retest`. The `notebook` has all that's saved, with a `ledger` of slices for each run. |
| state/ | `saving` stores the notebook, and tells how tabs settle. `shown` works out what's on the page, and `commands`, `hunt` and `links` change it. |
| wording.stet, listing.stet | They turn the answers into words and rows. |
| views/ | These draw the page, and `month_gestures` follows a drag. |

The scripts in test/ drive the built site, for touches, forced colors and windows that race.

The page uses the starter's look, extra/data_table, icons, and the widgets tabs, dialog, toasts and tooltips. Stet has no part for charts, so those are drawn here. It leaves out widgets/range_slider for the months, since that changes its value at each step of a drag, and each step would count as a slice. A link's warning is an alert and not a toast, since it has to stay until it's read, and go when a good link is pasted in.
