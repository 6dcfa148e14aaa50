# Experiment Results by Segment

It's easy to slice an A/B test until something looks like a win. This page lets you slice as freely as you like, lists every slice that you examine, and raises the bar for a finding as the list grows, by Holm's correction. It has five invented experiments on a checkout, with about 40,000 visitors each.

- **Click a bar** to see that slice's difference and uncertainty. Tick or Shift-click to combine bars, and drag across the months for a range. Shift-drag adds a range to the months that are picked, as one slice. With a keyboard, hold Shift and press the arrow keys on a month.
- **Hunt for a win** tries slices for you until one looks good. They all count.
- **Plan a retest** tries the findings that you pick on fresh visitors, once for each run.
- **Copy link** copies a link to the run as you have it, with its list and its retest.
- **Reveal the truth** says what B really does, and how many of your wins were false.
- **New visitors** runs the experiment again. Each run has its own list, and the browser keeps them all. An experiment has runs 1 to 9,999, and the button is disabled once it has the last. Saved data with any other run number is unreadable.

For a quick tour, click Phone and then Desktop, and watch Phone lose its win.

    stet run --watch    # serves it at http://127.0.0.1:8080, and needs Node 22.15 or later
    stet prove
    stet test           # the page tests need Chromium
    stet release        # writes the site to site/dist

It's written in Stet, whose pages are experimental, and has only been tried in Chromium. In site/src, rules/ has the plain functions and their claims, wording.stet and listing.stet turn their answers into words and rows, session.stet has the state, and views/ draws it.

## Retests

A slice that was picked because it looked good is partly luck. So each run has one retest, which is planned before anything of it is seen. Once it has started, nothing changes its plan or its outcomes, and it never changes the run's list, bar or verdicts.

**Planning** stops a hunt, and offers the listed slices that have a winner or are "Short of the bar". Each shows the smallest difference that a retest would find four times in five: (z + 0.8416) × its standard error, where z is the two-sided cutoff for 0.05 ÷ the number ticked, or ÷ 1 if none is. Nothing is used up or revealed until you start, which takes at least one tick.

**Judging.** Run N is retested on the visitors that run N + 10,000 would have, and only the planned slices show any of their figures. A slice's p-value comes from those visitors alone, and is 1 if it's withheld, or unless the version that first led leads again. Holm's correction runs over the whole plan, and nothing else. The outcome is the first that fits:

1. **Lopsided** or **Too few,** by the usual checks on the fresh visitors, including those on the whole experiment.
2. **B confirmed** or **A confirmed,** if it clears the retest's bar. That ends in ", fades" if the slice fades in the run or the retest, and otherwise in ", may fade" if Everyone does. Only an unmarked one is green.
3. **Overstated,** if the first difference favors its leader by more than the whole fresh 95% interval does, before rounding.
4. **Inconclusive.**

**Afterward,** the outcome is shown in the Retest panel and beside the slice's verdict, even if the slice loses its win, and the truth's dialog scores the confirmations. Later slices can't join. If several runs of an experiment retested a slice, its row says how many of them confirmed that row's version.

**Tabs.** An open plan closes if another tab starts that run's retest or changes the run, and a retest that another tab saves over is put back. The browser has no lock on its storage, so two tabs can start different plans in the same instant. They then settle on the one that was saved last, and the other's outcomes may have been on show for a moment. The same can happen while the disk is full, since a retest that can't be saved is only known to its own tab.

## Links

**Copying.** A link holds the experiment, the run, the slice on show, the run's whole list in the order that it was examined, and the retest's plan if one has started. That's all after the `#`, so no server sees it. Copying changes nothing. If the browser refuses, the page shows the link to copy by hand.

**Opening** a link stops a hunt, and shows that run and slice. Every slice on the sender's list is counted, and the figures, verdicts and outcomes are worked out afresh. What it brings is saved like anything else, and the link leaves the address, so a reload stays where the reader is. Their other runs and experiments are untouched. A link to run 3 lets them pick runs 1 to 3, and New visitors gives the run after the highest that they have.

**If the reader has already worked on that run,** they lose nothing, since no list is ever erased or reordered and a retest is final. Their slices stay first, and the link's others follow in the sender's order. They keep their own retest if they have one, and otherwise the link's becomes that run's one retest. If they have other slices or another retest, the page says so, since what they see may then differ from the sender's.

**A link that's cut short or damaged** changes nothing. The page opens as it would have, and says "This link couldn't be read." Anything after a `#` is taken for a link.

**Limits.**

- A link is a snapshot. Nothing that either side does later reaches the other.
- It holds one run, so "Confirmed in 1 of 3 retests" counts the reader's runs, and not the sender's. Nor does it hold how the table was sorted, or a warning that the sender's lists were lost.
- After the `#` it has 38 characters, and 5 more for each listed slice and each planned one. That's about 2,500 for 500 slices, or 5,000 if they were all retested, which is more than some chat programs allow. The page sets no limit. In Chromium, 500 slices open in about 2 seconds, and 5,000 in about 4.
- One that has lost its `#` too is just the page's address, and gets no warning.
- Opening one can't be undone. It may use up that run's retest, and a link to run 9,999 leaves that experiment no new visitors.
- Its checksum catches accidents, and not cheating. Someone who knows the format can write a link that leaves slices out, though not one that makes up a figure or an outcome.
- If the disk is full, what it brings is shown, but is lost at a reload unless there has been room to save it.

## The rules, and what's proved

These are proved for every call that returns.

| Rule | What's proved | Where |
|-|-|-|
| Revisiting a slice never counts again. | Two slices are equal just when they admit the same possible visitors. The list never has two equal slices, and the current slice is always on it. | slice, ledger |
| Clearing the filters never erases the list. | Examining any slice, including everyone, leaves the list as it was or adds that slice to its end, and touches no other run. No method of the notebook removes or reorders any run's slices. The compiler checks that every handler writes to storage only through `change_notebook`, which applies such a method. A change goes to the run that it names, whichever was open, and restoring from an earlier notebook puts back all of its slices. | ledger, notebook, session, app |
| Each slice is judged by its own visitors. | One bar's slice admits just the visitors in that bar. A slice's totals of visitors and buyers are those that counting them one by one gives. Its estimate and p-value are worked out from those totals, and the p-value is 1 if the rates tie or the verdict is withheld. | slice, population, review |
| The verdicts tighten as the list grows. | The bar is where Holm's procedure stops, given each listed slice's p-value. A slice has a winner just when its p-value clears that bar. Examining a new slice never lowers the bar, gives a winner to a listed slice that had none, or turns a win for one version into a win for the other. | holm, review |
| The winner is the version that sold more. | The winner's rate in that slice is strictly higher. The words for a verdict's headline and tag have "A wins" just for a win by A, and "B wins" just for one by B. | review, wording |
| A win that fades says so. | A win is plain just when the check for fading fires for neither its slice nor Everyone. Its tag ends in "fades" just when the check fires for its slice, and any other marked win's ends in "may fade". Only a plain win is given a win's color, or a bare "A wins" or "B wins" for a headline. The check itself is only tested. | review, wording |
| A mark changes nothing else. | The p-values, the bar and the winners follow from the listed slices' totals, and the totals that are checked for a lopsided split, whichever days the visitors came on. | review |
| The list agrees with the verdicts. | Each slice has a row with its own verdict, and its own p-value unless that verdict is withheld. Its Holm p, before rounding, is 0.05 or less just where the row has a winner. | holm, listing |
| There's no winner where assignment is badly lopsided. | A winner's slice and its whole experiment both pass the check for a lopsided split. So a winner's split is never as bad as 62 to 38, nor 52 to 48 from 7,000 visitors up. Nothing wins in a run where any one device, country or month is more than five standard deviations from even. | review |
| There's no winner where the filter depends on what visitors did. | Whether someone is in a winner's slice depends only on their device, country and signup month. | review |
| A verdict is only withheld for a reason. | The reason that's chosen is true of the slice. A filter on device, country and month gets a verdict if it has enough visitors, if its split and the experiment's are within three standard deviations of even, and if every device, country and month is within five. | review |
| An empty slice isn't said to look fair. | A split's tag is "Too few" just when nobody is in the slice. Otherwise it's "Lopsided" or "Looks fair", as the check says. | wording |
| New visitors stop at run 9,999. | Adding a run to the notebook never panics. It gives a run that had no list, unless the experiment already has run 9,999, and then it opens that one. | notebook |
| A run has at most one retest. | No method of the notebook changes or removes a run's plan once it has one. Starting gives a run that plan just when it had none and all of the plan's slices are listed, and no other change gives it one, except a link that brings one. Restoring from an earlier notebook puts back the plan of every run that lacks one. | ledger, notebook |
| A retest never changes the run's list, bar or verdicts. | Starting one leaves the list and the current slice as they were, and touches no other run. Two ledgers with the same slices have the same p-values, bar and verdicts, whatever their plans. | notebook, review |
| A slice is confirmed only if the same version wins again. | Each planned slice's p-value comes from its fresh totals, and is 1 if it's withheld, if it wasn't a finding, or unless the same version leads both times. The bar is where Holm's procedure stops on those p-values and no others, and a slice is confirmed just when it clears it. The confirmed version's rate is strictly higher both times. | retest |
| Nothing lopsided or biased is confirmed. | A confirmed slice passes every check that a winner has to, among the run's visitors and among the fresh ones. An outcome is withheld just when the fresh visitors fail one. | retest |
| A confirmation that fades says so. | It's plain just when the check for fading fires for neither its slice nor Everyone, either time, and "fades" just when it fires for its slice. An outcome's words name a version just when that one was confirmed, and end in its mark. Only a plain confirmation is given a win's color. | retest, wording |
| The retest's rows agree with it. | The slices to offer are the listed ones that have a winner or are short of the bar. Each planned slice has a row with its own outcome and fresh totals, and its own estimate and p-value unless it's withheld. The number that a retest's visitors are invented from is beyond every run's. | retest, listing |
| A link brings every slice that was on the list. | The text that's written for a ledger reads back as the same run, list, current slice and planned slices, in the same order. Taking that into any notebook shows that run and slice, and touches no other run. The run's list then has the sender's slices and the reader's, and no others. It's the sender's list, in order, if the reader had only the start of it. A run that had no retest gets the link's. | link, ledger, notebook |
| A link that's cut short isn't read. | Wherever a link's text is cut, what's left is refused. | link |

## Where the proofs stop, and what's only tested

- **Drawing.** No claim says what a view shows. The page tests read back all nine verdicts in the headline and the list, and all but "part of the experiment is lopsided" in the summary strip and the charts' dots. They read back both marks on a win for B in all of those places. Their figures were worked out separately, in Python, or given by the owner. A slice's name and the rounding of numbers are only tested too.
- **Handlers.** Which slice and run a click, a drag or a key picks is only tested, partly against a plain model of the lists. So is `change_notebook`: it's proved to apply the change, but no claim stops it from doing more, such as replacing the notebook.
- **Retests.** These are only tested: which visitors the page hands to a retest, that the ticked slices become its plan, and that nothing else shows a fresh figure. So are the choice between "Overstated" and "Inconclusive", partly against a plain model, the smallest difference that a retest would find, and the count over several runs. The page tests read back every outcome but A's two marked ones. Over 200 runs in which B does nothing, retesting the luckiest of 147 leads confirms it in no more than 10.
- **Links.** These are only tested: that the button copies the run on show and saves nothing, that the page takes in a link that it can read and saves nothing for one that it can't, and that it leaves the address. So are working out a link's retest afresh, the reader's warnings, and refusing a link that has a changed character or breaks a rule. A test's browser always copies, so its refusal is faked.
- **Storage.** Saving, reloading, several tabs and a full disk are only tested. A saved list is checked against the ledger's rules each time it's read, as is its run's number against the limit, and if any fails, the page starts them all afresh and says so. If one tab saves over another's slices, that tab puts them back, as long as it's still open, and any open tab that has seen a retest puts that back. A tab that's still running the page from before retests drops them all when it saves, so they're lost unless a newer tab is open too. A browser that's killed may lose the last minute's slices and retests.
- **Statistics.** The formulas for the estimate, its p-value and its intervals are only tested, and the claims call the same ones as the code. Whom a slice of several bars admits is only tested too, and so is a Holm p's exact value.
- **The rest.** The counts by day and by period, the check for fading, the invented visitors, the hunt and the score are only tested. Over 200 runs in which B does nothing, a fixed list of 40 slices fools a plain 0.05 in more than 140, and the page in no more than 16.

## Choices that the brief left open

- **Everyone is the first slice,** and counts like any other.
- **Lopsided** means that a fair coin would give such a split less than once in 1,000 times. If the whole experiment is lopsided, no slice of it has a winner, since a small slice can share the fault without revealing it. The same goes if one device, country or month is more than five standard deviations from even, since the total can hide such a fault.
- **A slice needs** 100 visitors in each version, with 10 who bought and 10 who didn't. It gets a two-sided z-test of the difference in rates.
- **A slice that gets no verdict still counts,** with a p-value of 1.
- **P-values have two significant digits,** and percentages have one decimal place. A p-value, the bar, a split or an interval gets more where it would otherwise seem to be on the wrong side of its limit.
- **Fading** means that the first 7 days show a difference, and that it then drops, each at the 1% level. Neither this check nor the one for a lopsided split is corrected for the number of slices.
- **A win that fades is still a win, but it's marked,** wherever its verdict is named, and has a warning color in place of green. It's "B wins, fades" if its own slice fades. Otherwise it's "B wins, may fade" if Everyone fades in that run, even if the slice is too small for its own check, and its fading panel then says why. Wins for A are marked in the same way. A slice with no winner gets neither a mark nor that note, and a mark changes no p-value, bar, count or winner.
- **The fading chart's days aren't looks,** since they get no verdict.
- **The correction is Holm's,** whose 5% is for a list that's chosen in advance. Where B does nothing, about one hunt in nine ends in a false win, and the truth's dialog warns of that.
- **A retest saves which version each slice was confirmed for,** as well as its plan, so that counting over many runs doesn't invent all their visitors again. A run's own figures and outcomes are always worked out afresh.
- **Opening a plan stops that tab's hunt.** It saves nothing, so another tab's hunt goes on until the retest starts, and the plan offers what it finds.
- **Tabs follow each other** to the same experiment and slice, as well as sharing the lists.
- **A drag adds its months if Shift is held when it ends,** and the chart lights those that it would pick. One that ends on the month where it began is a click.
- **"Retest:" and its outcome share a line** in the list from 1,360 wide. Below that they may wrap, to leave room for the names.
- **The charts that filter only count visitors.** A chart of who bought would show many slices without counting them.
- **The first two experiments' seeds were picked** to have lucky slices close at hand in their first runs. Later runs are left to chance.

The owner has accepted the limit of five standard deviations, the uncorrected checks for fading and for lopsided splits, and the minute that a killed browser may lose.

The widened interval leaves out zero just when the slice's own p-value clears the bar, but it isn't a simultaneous confidence interval.

## Stet's parts

The page uses the starter's look, extra/data_table for the list, the plan and the retest, icons, and the widgets tabs, dialog, toasts and tooltips. Stet has no part for charts, so those are drawn here. It leaves out widgets/range_slider for the months, since that changes its value at each step of a drag, and each step would count as a slice. A link's warning is one of the look's alerts and not a toast, since it has to stay until it's read, and go when a good link is pasted in.
