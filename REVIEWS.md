# Reviews

## 2027-01-08, of commit 0b78d4c

Two bugs, both in opening links. Neither loses a slice or a retest, and I found no wrong p-value, verdict or outcome.

### What I tried

All of it was on the built site, in Chromium.

- **Figures.** In 20 random sessions over all five experiments, 323 listed slices and 23 retested ones matched a separate z-test, Holm correction and choice of outcome, worked out from the counts on the page. I didn't recheck the marks for fading. Each session's link gave a fresh browser the same result, list and retest, also after a reload.
- **Links.** Every cut of one link, stray punctuation, bad escapes, a link twice over, a query string, hand-made links that break each rule, run 9,999, and lists of 500 to 10,000 slices, which open in 1.4 to 10 seconds. Copying by keyboard, at 390 wide, over plain HTTP and with the clipboard denied.
- **Saved work.** Opening a link twice, Back and Forward, a reader with their own slices and retest, two links at once, a link during another tab's hunt, a full disk, and saved text that's cut short.

### Bugs

Below, "the link" is the ticket's case 3, which is the page's address and then `#0000100001000010000300004000020000000003000fj000fg00003000fge50567dd`.

**1. A link that's opened while another tab is hunting sometimes shows the hunt's run, with no warning.**

- *Input.* In a fresh browser, go to run 4 of Green button, where a hunt is long, and press "Hunt for a win". While it runs, open the link in a second window. It depends on timing, and happened in 4 of 60 tries.
- *Right answer.* Roomy layout, on USA, with 4 slices and the retest. The ticket says that opening a link shows "the same experiment, run and slice", and README.md says "Opening a link stops a hunt, and shows that run and slice."
- *What it did.* The link's window ended up on Green button, run 4, on one of the hunt's slices, such as Phone · USA. It gave no warning, and the link had left the address, so a reload didn't help. The reader could take that for the sender's finding. Roomy layout did have the link's list and retest, but in 2 of the 4 it was on Everyone, and not on USA.

**2. A link that's cut just after its `#` gets no warning in a tab that already has the page open.** This one is small.

- *Input.* Open the page, and then go to its address plus `#` in the same tab.
- *Right answer.* "This link couldn't be read." The ticket asks for that of any link that's cut short, and README.md only excepts one that has lost its `#` too. A new tab does say it.
- *What it did.* Nothing. The reader's own slice stayed on show, and the `#` stayed in the address. The warning came at the next reload. Every longer cut was reported at once.

### For the owner to decide

README.md allows each of these, but they could hurt someone.

1. **A link hides the sender's failed retests.** In Countdown timer, retest Phone alone in run 1 ("Inconclusive") and in run 3 ("B confirmed, fades"). The sender's row says "Confirmed in 1 of 2 retests". The reader of a link to run 3 sees just the confirmation.
2. **A link lets someone see a retest before planning it.** In Roomy layout, click Tablet, USA and Tablet, and copy the link. In a private window, retesting all three findings shows USA's fresh p of 0.047, and "Inconclusive". Retesting USA alone in the first window then gives "B confirmed", from the same visitors. Two colleagues who each retest a shared run also get the same visitors, and not a second opinion.
3. **A warning that the bar may be wrong doesn't last, or travel.** In Green button, click Phone and Desktop, close the tab, and cut the last character off the saved text. Every list starts afresh, and Phone is "B wins" again, beside a warning. The warning is gone after a reload, and a link from there never has it. "You had already retested the link's run" also goes at a reload.
4. **Two links can't be compared side by side.** Tabs follow each other, so opening a second link moves the first link's tab to it, without a word.
5. **Opening a link can't be undone, and doesn't ask.** It adds to the reader's list for good, and can use up that run's one retest. Everyone starts on the same run 1, so readers will often have worked on it. A link to run 9,999 ends "New visitors" for that experiment.
6. **On a full disk, a reload loses the link.** A reader on Phone in Green button opens the link of the ticket's case 1, and sees "Short of the bar" and a notice that it wasn't saved. After a reload, Phone is "B wins", and the link is no longer in the address.
7. **A slice with no verdict still gets an interval that's "Widened to the bar".** In Promo box, Used a code has +4.7 to +9.6, though it counts with a p-value of 1. README.md says that this interval leaves out zero just when the slice clears the bar, which is only so for a slice that gets a verdict.
