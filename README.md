# Experiment Results by Segment

It's easy to slice an A/B test until something looks like a win. This page lets you slice as freely as you like, lists every slice that you examine, and raises the bar for a finding as the list grows, by Holm's correction. It has five invented experiments on a checkout, with about 40,000 visitors each.

- **Click a bar** to see that slice's difference and uncertainty. Tick or Shift-click to combine bars, and drag across the months for a range. Shift-drag adds a range to the months that are picked, as one slice. With a keyboard, hold Shift and press the arrow keys on a month.
- **Hunt for a win** tries slices for you until one looks good. They all count.
- **Plan a retest** tries the findings that you pick on fresh visitors, once for each run.
- **Copy link** copies a link to the run as you have it, with its list and its retest.
- **Reveal the truth** says what B really does, and how many of your wins were false.
- **New visitors** runs the experiment again. Each run has its own list, and the browser keeps them all. An experiment has runs 1 to 9,999, and the button is disabled once it has the last. Saved data with any other run number is unreadable.

For a quick tour, click Phone and then Desktop, and watch Phone lose its win.

    stet run --watch    # serves it at http://127.0.0.1:8080, and needs Node 22.15 or later
    stet prove
    stet test --scripts # the page tests and the scripts in test/ need Chromium
    stet release        # writes the site to site/dist

It's written in Stet, whose pages are experimental, and has only been tried in Chromium. In site/src, rules/ has the plain functions and their claims, wording.stet and listing.stet turn their answers into words and rows, state/ has the state, and views/ draws it. The scripts in test/ drive the built site, for gestures, forced colors and windows that race.

## Retests

A slice that was picked because it looked good is partly luck. So each run has one retest, which is planned before anything of it is seen. Once it has started, nothing changes its plan or its outcomes, and it never changes the run's list, bar or verdicts.

**Planning** stops a hunt, and offers the listed slices that have a winner or are "Short of the bar". Each shows the smallest difference that a retest would find four times in five: (z + 0.8416) × its standard error, where z is the two-sided cutoff for 0.05 ÷ the number ticked, or ÷ 1 if none is. Nothing is used up or revealed until you start, which takes at least one tick.

**Judging.** Run N is retested on the visitors that run N + 10,000 would have, and only the planned slices show any of their figures. A slice's p-value comes from those visitors alone, and is 1 if it's withheld, or unless the version that first led leads again. Holm's correction runs over the whole plan, and nothing else. The outcome is the first that fits:

1. **Lopsided** or **Too few,** by the usual checks on the fresh visitors, including those on the whole experiment.
2. **B confirmed** or **A confirmed,** if it clears the retest's bar. That ends in ", fades" if the confirmed version's lead in the slice fades in the run or the retest, and otherwise in ", may fade" if its lead in Everyone does. Only an unmarked one is green.
3. **Overstated,** if the first difference favors its leader by more than the whole fresh 95% interval does, before rounding.
4. **Inconclusive.**

**Afterward,** the outcome is shown in the Retest panel and beside the slice's verdict, even if the slice loses its win, and the truth's dialog scores the confirmations. Later slices can't join. If several runs of an experiment retested a slice, its row says how many of them confirmed that row's version.

**Tabs.** An open plan closes if another tab starts that run's retest or changes the run, and a retest that another tab saves over is put back. The browser has no lock on its storage, so two tabs can start different plans in the same instant. They then settle on the one that was saved last, and the other's outcomes may have been on show for a moment. The same can happen while the disk is full, since a retest that can't be saved is only known to its own tab.

## Links

**Copying.** A link holds the experiment, the run, the slice on show, the run's whole list in the order that it was examined, and the retest's plan if one has started. That's all after the `#`, so no server sees it. Copying changes nothing. If the browser refuses, the page shows the link to copy by hand.

**Opening** a link stops a hunt, and shows that run and slice. Every slice on the sender's list is counted, and the figures, verdicts and outcomes are worked out afresh. What it brings is saved like anything else, and the link leaves the address, so a reload stays where the reader is. Their other runs and experiments are untouched. A link to run 3 lets them pick runs 1 to 3, and New visitors gives the run after the highest that they have.

**A hunt in another window** stops too, and keeps every slice that it had shown. Whichever saves last, both windows end on the link's run and slice, and then follow each other as usual. For that, the saved lists count the links that have been opened. A hunt ends when that count moves, and the link's window puts back a link that's saved over, as long as it's still open. A tab that's still running the page from before this count drops it when it saves, so newer tabs pull it back to their slice until it's reloaded.

**If the reader has already worked on that run,** they lose nothing, since no list is ever erased or reordered and a retest is final. Their slices stay first, and the link's others follow in the sender's order. They keep their own retest if they have one, and otherwise the link's becomes that run's one retest. If they have other slices or another retest, the page says so, since what they see may then differ from the sender's.

**A link that's cut short or damaged** changes nothing. The page opens as it would have, and says "This link couldn't be read." Anything after a `#` is taken for a link.

**Limits.**

- A link is a snapshot. Nothing that either side does later reaches the other.
- It holds one run, so "Confirmed in 1 of 3 retests" counts the reader's runs, and not the sender's. Nor does it hold how the table was sorted, or a warning that the sender's lists were lost.
- After the `#` it has 38 characters, and 5 more for each listed slice and each planned one. That's about 2,500 for 500 slices, or 5,000 if they were all retested, which is more than some chat programs allow. The page sets no limit. In Chromium, 500 slices open in about 2 seconds, and 5,000 in about 4.
- One that has lost its `#` too is just the page's address, and gets no warning.
- Opening one can't be undone. It may use up that run's retest, and a link to run 9,999 leaves that experiment no new visitors.
- Its checksum catches accidents, and not cheating. Someone who knows the format can write a link that leaves slices out, though not one that makes up a figure or an outcome.
- If the disk is full, what it brings is shown, but is lost at a reload unless there has been room to save it.

## The rules, and what's proved

The proofs are about the functions that keep the lists and work out the answers. They hold whenever such a function gives an answer, and don't promise that it can't crash. How the page feeds those functions, saves their answers and draws them is only tested, as the next section says. The last column names the files in site/src that have the proofs.

| Rule | What's proved | Where |
|-|-|-|
| Revisiting a slice never counts again. | Two choices of filters are the same slice just when they would let in the same visitors. The list never has a slice twice, and always has the current one. | slice, ledger |
| Clearing the filters never erases the list. | Examining any slice, including Everyone, adds it to the end of that run's list if it's new, and changes no other list. No change that the page can ask for removes or reorders any run's slices. Merging in an earlier copy of the lists puts back all of its slices. | ledger, notebook, saving, app |
| Each slice is judged by its own visitors. | One bar's slice has just the visitors in that bar. A slice's totals of visitors and buyers are those that counting them one by one gives. Its estimate and p-value are worked out from those totals, and the p-value is 1 if the rates tie or the verdict is withheld. | slice, population, review |
| The verdicts tighten as the list grows. | The bar is the one that Holm's correction gives for the listed slices' p-values, and a slice has a winner just when it clears that bar. Examining a new slice never makes the bar easier, gives a winner to a listed slice that had none, or changes which version won. | holm, review |
| The winner is the version that sold more. | The winner's rate in that slice is strictly higher. A verdict is worded "A wins" just when A won, and "B wins" just when B did. | review, wording |
| A win says so if its own lead fades. | A win is marked "fades" just when the check finds its slice fading and the winner's rate there was strictly higher in days 1–7. Otherwise it's marked "may fade" just when the same goes for Everyone. Only an unmarked win is green, or has a bare "A wins" or "B wins" for a headline. | review, wording |
| A mark for fading changes nothing else. | The p-values, the bar and the winners depend on totals alone, whichever days the visitors came on. | review |
| The list agrees with the verdicts. | Each slice has a row with its own verdict, and its own p-value unless that verdict is withheld. Its Holm p, before rounding, is 0.05 or less just where the row has a winner. | holm, listing |
| There's no winner where assignment is badly lopsided. | A winner's slice and its whole experiment both pass the check for a lopsided split. So a winner's split is never as bad as 62 to 38, nor 52 to 48 from 7,000 visitors up. Nothing wins in a run where any one device, country or month is more than five standard deviations from even. | review |
| There's no winner where the filter depends on what visitors did. | Whether someone is in a winner's slice depends only on their device, country and signup month. | review |
| A verdict is only withheld for a reason. | The reason that's given is true. A filter on device, country and month gets a verdict if it has enough visitors, if its split and the experiment's are within three standard deviations of even, and if every device, country and month is within five. | review |
| An empty slice isn't said to look fair. | A split's tag is "Too few" just when nobody is in the slice. Otherwise it's "Lopsided" or "Looks fair", as the check says. | wording |
| New visitors stop at run 9,999. | Adding a run never crashes, and gives a run that had no list. If the experiment already has run 9,999, it opens that one. | notebook |
| A run has at most one retest. | Once a run has a plan, no change that the page can ask for alters or removes it. A run gets one only by starting a retest of listed slices, from a link, or by having a lost one put back. Two tabs can still start rival plans, as "Tabs" says above. | ledger, notebook |
| A retest never changes the run's list, bar or verdicts. | Starting one leaves the list and the current slice as they were, and touches no other run. The same list has the same p-values, bar and verdicts, with any retest or none. | notebook, review |
| A slice is confirmed only if the same version wins again. | The confirmed version's rate is strictly higher both times. A planned slice's p-value comes from its fresh totals. It's 1 if the slice is withheld or wasn't a finding, or if its first leader doesn't lead again. The bar is Holm's for the planned slices alone, and a slice is confirmed just when it clears it. | retest |
| Nothing lopsided or biased is confirmed. | A confirmed slice passes the checks on its split, its filter and its size, both in the run and among the fresh visitors. An outcome is withheld just when the fresh visitors fail one. | retest |
| A confirmation says so if its own lead fades. | It's marked "fades" just when the check finds its slice fading, in the run or the retest, and the confirmed version's rate there was strictly higher in days 1–7. Otherwise it's marked "may fade" just when the same goes for Everyone. Only a confirmation is worded as one, with the right version, and only an unmarked one is green. | retest, wording |
| The retest's rows agree with it. | The slices on offer are the listed ones that have a winner or are short of the bar. Each planned slice has a row with its own outcome and fresh totals, and its fresh estimate and p-value unless it's withheld. | retest, listing |
| A retest has fresh visitors. | Just that the run number that it's given to invent them from is above 9,999, so no run that can be opened has it. | retest |
| A link brings every slice that was on the list. | A link's text reads back as the same run, list, current slice and planned slices, in the same order. Adding it to a reader's lists makes that run and slice the current ones, and touches no other run. That run's list then has the sender's slices and the reader's, and no others. It's the sender's list, in order, if the reader had only the start of it, as a new reader does. | link, ledger, notebook |
| A hunt never moves the page off a link. | Each link adds one to the count of links, and no change that the page can ask for lowers it. A hunt's step changes nothing if the count isn't the one that the hunt began with, and otherwise shows its slice. Merging in a copy of the lists that has counted more links shows that copy's run and slice, and merging in any other moves nothing. | notebook |
| A link that's cut short isn't read. | However much of its end is lost, what's left is refused. | link |

## Where the proofs stop, and what's only tested

- **Drawing.** Nothing that's on the screen is proved. Nor are a slice's name, the rounding of numbers, or the "B − A" that a row gives for the run. The page tests read back all nine verdicts in the headline and the list, and all but "part of the experiment is lopsided" in the summary strip and the charts' dots. They read back both marks on a win for B in all of those places. Their figures were worked out separately, in Python, or given by the owner. It's only tested that a widened interval is drawn just where there's a verdict, and that shapes and words stand out in Chromium's light and dark forced colors.
- **Feeding the rules.** It's only tested that a click, a drag or a key picks the right slice and run, and that each run and each retest is judged on the right visitors. So is that a stray touch picks nothing, and that was in Chromium's emulation, and not on a real phone.
- **Saving.** The compiler checks that one function, `merge_and_save`, does all of the saving, and it's proved to apply the change that it's given. No proof stops it from doing more, such as replacing every list. Reloading, several tabs and a full disk are only tested.
- **What can be lost.** Saved lists and run numbers are checked each time they're read, and if any is damaged, the page starts them all afresh and says so. A tab whose slices are saved over puts them back, as long as it's still open, and any open tab that has seen a retest puts that back. A tab that's still running the page from before retests drops them all when it saves, so they're lost unless a newer tab is open too. A browser that's killed may lose the last minute's slices and retests.
- **Retests.** It's only tested that the ticked slices become the plan, and that nothing else shows a fresh figure. So are the choices between "Overstated" and "Inconclusive" and between "Lopsided" and "Too few", the smallest difference that a retest would find, and the count over several runs. The page tests read back every outcome but A's two marked ones. Over 200 runs in which B does nothing, retesting the luckiest of 147 leads confirms it in no more than 10.
- **A link's retest.** The link is proved to hold the plan, but it's only tested that the reader gets that retest, with the sender's outcomes.
- **Copying and opening a link.** It's only tested that the button copies the run on show, that the reader's page shows the link's run and slice, and that copying, or opening an unreadable link, changes nothing. So are the warnings, clearing the address, and refusing a link that's damaged in any way but losing its end. The tests fake a browser that refuses to copy. It's only tested that a hunt stops and that two windows settle on the link, for four orders of their saves and in two real windows. A link that's cut just after its `#` still gets no warning in a tab that has the page open, as REVIEWS.md says.
- **Statistics.** The formulas for the estimate, its p-value and its intervals are only tested. The proofs use the same formulas, so they wouldn't notice a wrong one. Who is in a slice of several bars is only tested too, and so is a Holm p's exact value.
- **The rest.** The check for fading, the counts by day and by period that it uses, what the fading panel says, the invented visitors, the hunt and the score are only tested. Over 200 runs in which B does nothing, a fixed list of 40 slices fools a plain 0.05 in more than 140, and the page in no more than 16.

## Choices that the brief left open

- **Everyone is the first slice,** and counts like any other.
- **Lopsided** means that a fair coin would give such a split less than once in 1,000 times. If the whole experiment is lopsided, no slice of it has a winner, since a small slice can share the fault without revealing it. The same goes if one device, country or month is more than five standard deviations from even, since the total can hide such a fault.
- **A slice needs** 100 visitors in each version, with 10 who bought and 10 who didn't. It gets a two-sided z-test of the difference in rates.
- **A slice that gets no verdict still counts,** with a p-value of 1.
- **P-values have two significant digits,** and percentages have one decimal place. A p-value, the bar, a split or an interval gets more where it would otherwise seem to be on the wrong side of its limit.
- **Fading** means that the first 7 days show a difference, and that it then drops, each at the 1% level. Neither this check nor the one for a lopsided split is corrected for the number of slices.
- **A win that fades is still a win, but it's marked,** wherever its verdict is named, and has a warning color in place of green. It's "B wins, fades" if B's early lead fades in its own slice. Otherwise it's "B wins, may fade" if B's early lead fades in Everyone in that run, even if the slice is too small for its own check, and its fading panel then says why. Wins for A are marked in the same way, and the other version's lead never marks a win. A plain win or a slice with no winner gets neither a mark nor that note, and a mark changes no p-value, bar, count or winner.
- **The fading panel says "Fades" of either version's lead,** whatever the verdict, and its note says whose early lead faded.
- **The fading chart's days aren't looks,** since they get no verdict.
- **The correction is Holm's,** whose 5% is for a list that's chosen in advance. Where B does nothing, about one hunt in nine ends in a false win, and the truth's dialog warns of that.
- **A retest saves which version each slice was confirmed for,** as well as its plan, so that counting over many runs doesn't invent all their visitors again. A run's own figures and outcomes are always worked out afresh.
- **Opening a plan stops that tab's hunt.** It saves nothing, so another tab's hunt goes on until the retest starts, and the plan offers what it finds.
- **Tabs follow each other** to the same experiment and slice, as well as sharing the lists.
- **A drag adds its months if Shift is held when it ends,** and the chart lights those that it would pick. One that ends on the month where it began is a click.
- **A touch that only scrolls, stops or zooms the page picks nothing,** and nor does one that a second finger joins, anywhere on the page. On the months, a finger or a pen is dragging once it has slid more than 15 pixels sideways. Short of that, it picks only if the browser takes it for a tap. The second half of a double tap that closes a dialog presses nothing. A sideways slide on the months is a drag even while the page is zoomed, so pan with two fingers there.
- **"Retest:" and its outcome share a line** in the list from 1,360 wide. Below that they may wrap, to leave room for the names.
- **With forced colors,** the charts use the system's colors. B's bars have the color of text, and A's are halfway between that and the background. Picked bars and the current row's name are highlighted, and no bar is dimmed. A dot doesn't show its verdict by color then, but the list has it in words.
- **The charts that filter only count visitors.** A chart of who bought would show many slices without counting them.
- **The first two experiments' seeds were picked** to have lucky slices close at hand in their first runs. Later runs are left to chance.

The owner has accepted the limit of five standard deviations, the uncorrected checks for fading and for lopsided splits, and the minute that a killed browser may lose.

The widened interval leaves out zero just when the slice's own p-value clears the bar, but it isn't a simultaneous confidence interval. A slice whose verdict is withheld, for any reason, has none, and keeps its rates, its difference and its 95% interval.

## Stet's parts

The page uses the starter's look, extra/data_table for the list, the plan and the retest, icons, and the widgets tabs, dialog, toasts and tooltips. Stet has no part for charts, so those are drawn here. It leaves out widgets/range_slider for the months, since that changes its value at each step of a drag, and each step would count as a slice. A link's warning is one of the look's alerts and not a toast, since it has to stay until it's read, and go when a good link is pasted in.
