# Experiment Results by Segment

It's easy to slice an A/B test until something looks like a win. This page lets you slice as freely as you like, lists every slice that you examine, and raises the bar for a finding as the list grows, by Holm's correction. It has five invented experiments on a checkout, with about 40,000 visitors each.

- **Click a bar** to see that slice's difference and uncertainty. Tick or Shift-click to combine bars, and drag across the months for a range.
- **Hunt for a win** tries slices for you until one looks good. They all count.
- **Reveal the truth** says what B really does, and how many of your wins were false.
- **New visitors** runs the experiment again. Each run has its own list, and the browser keeps them all.

For a quick tour, click Phone and then Desktop, and watch Phone lose its win.

    stet run --watch    # serves it at http://127.0.0.1:8080, and needs Node 22.15 or later
    stet prove
    stet test           # the page tests need Chromium
    stet release        # writes the site to site/dist

It's written in Stet, whose pages are experimental, and has only been tried in Chromium. In site/src, rules/ has the plain functions and their claims, session.stet has the state, and views/ draws it.

## The rules, and what's proved

These are proved for every call that returns.

| Rule | What's proved | In rules/ |
|-|-|-|
| Revisiting a slice never counts again. | Two slices are equal just when they admit the same possible visitors. The list never has two equal slices, and the current slice is always on it. | slice, ledger |
| Clearing the filters never erases the list. | Examining any slice, including everyone, leaves the list as it was or adds that slice to its end. Opening or starting a run keeps every list. | ledger, notebook |
| The verdicts tighten as the list grows. | The bar is where Holm's procedure stops, given one p-value for each listed slice. A slice has a winner just when its p-value clears that bar, and one more p-value never lowers it. | holm, review |
| There's no winner where assignment is badly lopsided. | A winner's slice and its whole experiment both pass the check for a lopsided split. So a winner's split is never as bad as 62 to 38, nor 52 to 48 from 7,000 visitors up. | review |
| There's no winner where the filter depends on what visitors did. | Whether someone is in a winner's slice depends only on their device, country and signup month. | review |

## What's only tested

- Counting a slice's visitors, its p-value and intervals, which version is the winner, and the column of adjusted p-values.
- The check for fading, the invented visitors, the hunt and the score. Over 200 runs in which B does nothing, a fixed list of 40 slices fools a plain 0.05 in more than 140, and the page in no more than 16.
- Which slice a click or a drag picks, saving, and all that's drawn. The page tests' figures were worked out separately, in Python.

## Choices that the brief left open

- **Everyone is the first slice,** and counts like any other.
- **Lopsided** means that a fair coin would give such a split less than once in 1,000 times. If the whole experiment is lopsided, no slice of it has a winner, since a small slice can share the fault without revealing it.
- **A slice needs** 100 visitors in each version, with 10 who bought and 10 who didn't. It gets a two-sided z-test of the difference in rates.
- **A slice that gets no verdict still counts,** with a p-value of 1.
- **Fading** means that the first 7 days show a difference, and that it then drops, each at the 1% level. That adds a warning to a win and doesn't withdraw it. Neither this check nor the one for a lopsided split is corrected for the number of slices.
- **The charts that filter only count visitors.** A chart of who bought would show many slices without counting them.
- **The first two experiments' seeds were picked** to have lucky slices close at hand in their first runs. Later runs are left to chance.

Holm's 5% holds for a list that's chosen in advance. Following up a lucky slice, or stopping at the first win, adds risk that it doesn't cover. The widened interval leaves out zero just when the slice's own p-value clears the bar, but it isn't a simultaneous confidence interval.

## Stet's parts

The page uses the starter's look, extra/data_table, icons, and the widgets tabs, dialog, toasts and tooltips. Stet has no part for charts, so those are drawn here. It leaves out widgets/range_slider for the months, since that changes its value at each step of a drag, and each step would count as a slice.
