// The count of slices, and the bar that it has led to.

import ../state/shown
import ./bar_pill { BarPill }
import ./rising_bar { RisingBar }
import ./slice_list { SliceList }

pub view LedgerPanel() {
  live examined = shown.ledger.slices.size

  <section id="ledger" class="panel" aria-label="The list of slices">
    <header>
      <h2>"{@examined.with_noun("slice", "slices")} examined"</h2>
      <BarPill label="The bar" correction={shown.review.correction}/>
    </header>
    <p class="note sum">{explain_bar(@examined, shown.review.correction.shares)}</p>
    <RisingBar/>
    <SliceList key={shown.run}/>
    <p class="note">
      "Click a slice to revisit it. That's free, and nothing ever leaves this list."
    </p>
  </section>
}

fn explain_bar(examined: Int, shares: Int) -> Text {
  opening = "Holm's correction splits one 5% risk of a false win among the slices"
  if examined == shares { return "{opening}: 0.05 ÷ {shares}." }
  "{opening}. Those that clear the bar hand their shares on, which leaves 0.05 ÷ {shares}."
}
