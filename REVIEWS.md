# Reviews

## 2027-01-08, of commit 0b78d4c

Two bugs, both in opening links. Neither loses a slice or a retest, and I found no wrong p-value, verdict or outcome.

### What I tried

All of it was on the built site, in Chromium.

- **Figures.** In 20 random sessions over all five experiments, 323 listed slices and 23 retested ones matched a separate z-test, Holm correction and choice of outcome, worked out from the counts on the page. I didn't recheck the marks for fading. Each session's link gave a fresh browser the same result, list and retest, also after a reload.
- **Links.** Every cut of one link, stray punctuation, bad escapes, a link twice over, a query string, hand-made links that break each rule, run 9,999, and lists of 500 to 10,000 slices, which open in 1.4 to 10 seconds. Copying by keyboard, at 390 wide, over plain HTTP and with the clipboard denied.
- **Saved work.** Opening a link twice, Back and Forward, a reader with their own slices and retest, two links at once, a link during another tab's hunt, a full disk, and saved text that's cut short.

### Bugs

Below, "the link" is the ticket's case 3, which is the page's address and then `#0000100001000010000300004000020000000003000fj000fg00003000fge50567dd`.

**1. A link that's opened while another tab is hunting sometimes shows the hunt's run, with no warning.**

- *Input.* In a fresh browser, go to run 4 of Green button, where a hunt is long, and press "Hunt for a win". While it runs, open the link in a second window. It depends on timing, and happened in 4 of 60 tries.
- *Right answer.* Roomy layout, on USA, with 4 slices and the retest. The ticket says that opening a link shows "the same experiment, run and slice", and README.md says "Opening a link stops a hunt, and shows that run and slice."
- *What it did.* The link's window ended up on Green button, run 4, on one of the hunt's slices, such as Phone · USA. It gave no warning, and the link had left the address, so a reload didn't help. The reader could take that for the sender's finding. Roomy layout did have the link's list and retest, but in 2 of the 4 it was on Everyone, and not on USA.

**2. A link that's cut just after its `#` gets no warning in a tab that already has the page open.** This one is small.

- *Input.* Open the page, and then go to its address plus `#` in the same tab.
- *Right answer.* "This link couldn't be read." The ticket asks for that of any link that's cut short, and README.md only excepts one that has lost its `#` too. A new tab does say it.
- *What it did.* Nothing. The reader's own slice stayed on show, and the `#` stayed in the address. The warning came at the next reload. Every longer cut was reported at once.

### For the owner to decide

README.md allows each of these, but they could hurt someone.

1. **A link hides the sender's failed retests.** In Countdown timer, retest Phone alone in run 1 ("Inconclusive") and in run 3 ("B confirmed, fades"). The sender's row says "Confirmed in 1 of 2 retests". The reader of a link to run 3 sees just the confirmation.
2. **A link lets someone see a retest before planning it.** In Roomy layout, click Tablet, USA and Tablet, and copy the link. In a private window, retesting all three findings shows USA's fresh p of 0.047, and "Inconclusive". Retesting USA alone in the first window then gives "B confirmed", from the same visitors. Two colleagues who each retest a shared run also get the same visitors, and not a second opinion.
3. **A warning that the bar may be wrong doesn't last, or travel.** In Green button, click Phone and Desktop, close the tab, and cut the last character off the saved text. Every list starts afresh, and Phone is "B wins" again, beside a warning. The warning is gone after a reload, and a link from there never has it. "You had already retested the link's run" also goes at a reload.
4. **Two links can't be compared side by side.** Tabs follow each other, so opening a second link moves the first link's tab to it, without a word.
5. **Opening a link can't be undone, and doesn't ask.** It adds to the reader's list for good, and can use up that run's one retest. Everyone starts on the same run 1, so readers will often have worked on it. A link to run 9,999 ends "New visitors" for that experiment.
6. **On a full disk, a reload loses the link.** A reader on Phone in Green button opens the link of the ticket's case 1, and sees "Short of the bar" and a notice that it wasn't saved. After a reload, Phone is "B wins", and the link is no longer in the address.
7. **A slice with no verdict still gets an interval that's "Widened to the bar".** In Promo box, Used a code has +4.7 to +9.6, though it counts with a p-value of 1. README.md says that this interval leaves out zero just when the slice clears the bar, which is only so for a slice that gets a verdict.

## 2027-01-08, a second look, at commit bf08ab7

One new bug, on touch screens. I found no wrong count, p-value, verdict or outcome. The code hasn't changed since the review above, so its two bugs are still open, and I didn't try them again.

### What I tried

I looked where that review didn't. The page was the built site, in Chromium, whose emulation gave the touches. I had no real phone.

- **From a click to the figures.** 30 random sessions of 45 steps, by mouse, touch and keyboard, at 320 to 1,440 wide. After each step, the page matched a separate model that starts from the invented visitors: the slice picked, its counts and intervals, each day's difference, the checks for fading and for lopsided splits, the marks, the list and the retest.
- **Rare runs.** I searched the visitors of runs 1 to 3,000 of every experiment but Promo box. In all of them, One-page checkout fails the check for a lopsided split. Countdown timer fades in all that pass that check. The search also found the first question below.
- **Long lists.** Scrolling to every row of 300 slices, sorting by each figure and by verdict, and ticking and retesting 62 findings at once. With 150 saved runs of 148 slices each, a click takes about half a second.
- **Tabs and storage.** Three windows clicking at once, which lost no slice. A frozen tab, coming Back after another tab's retest, storage that's blocked, cleared or damaged while the page is open, and two tabs on a full disk.
- **Gestures and looks.** Double clicks and taps, a long press, a pinch, stopping a scroll, widths from 320 to 1,440, and high contrast.

### Bug

**A touch that only stops the page scrolling picks a month, and that slice counts for good.**

- *Input.* On a touch screen of 390 by 844, in a fresh browser, tap Phone in Green button. It's "B wins", with 2 slices. Flick the page toward the result, which is below the charts. While it's still gliding, stop it with a finger that lands on Jun in the Signup date chart, and lift the finger.
- *Right answer.* The page stops, and nothing else changes. The analyst picked nothing, and the browser itself sends no click for that touch. The same touch on the Country chart does just stop the page, in 10 of 10 tries. A slice can never leave the list, so one that nobody asked for can't be taken back.
- *What it did.* In 10 of 10 tries it went to Phone · Signed up Jun, and said "The bar rose, and Phone no longer has a winner." There were 3 slices, the bar went from 0.050 to 0.017, and Phone was "Short of the bar", also after a reload.
- *A rarer way to the same harm.* After tapping Phone, scroll down by 290 pixels and open "Reveal the truth", whose Close is then over the months. Double-tap Close. The second tap picked Nov and cost Phone its win, in 5 of 5 tries. Where Close is over a country, the second tap is ignored.

### For the owner to decide

The rules allow each of these, but they could hurt someone.

1. **A win is said to fade when it only appears after the first days.** In run 60 of Countdown timer, click Phone and drag from Jan to Mar. The headline is "A wins, but the effect fades after the first days". Yet B led by 9.7 points in days 1–7, and A by 8.5 from then on, so it's B's lead that faded. Run 2,369 of Roomy layout does the same to a real win for B: Tablet · Signed up May–Aug has −12.9 and then +13.3. The mark follows your rule, which doesn't ask whose lead faded. It's rare.
2. **A pinch on the months counts a slice, and doesn't zoom.** After tapping Phone as above, spread two fingers from Jun and Aug. That picks Phone · Signed up Mar–Jun, and costs Phone its win. On the Country chart, a pinch zooms. Ignoring a second finger is deliberate, but the months have the small labels that someone would want to enlarge.
3. **On a full disk, a second tab gives a win with no warning.** In Green button, click Phone, fill the disk, open a second tab, and click Desktop in the first. That one has Phone "Short of the bar", and says that it couldn't save. The second still has "B wins" and 2 slices, with no notice, even after clearing the filters and clicking Phone again. README.md gives this limit for retests, but not for slices.
4. **High contrast hides most of the charts.** With forced colors, the bars that aren't picked, the 95% interval, the split's gauge and the fading chart's dots and bands all vanish. A picked bar's label is white on near white, and the current row's name is dark on dark. The figures and verdicts can still be read.
