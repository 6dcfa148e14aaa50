// Shows how the slice's visitors were split, against what a fair coin would do.

import ../rules/tally { Tally }
import ../state/shown
import ../wording
import ./axis { Axis }

pub view BalanceCheck() {
  live tally = shown.finding.evidence.tally

  <section
    id="balance"
    class="panel {if @tally.is_lopsided() { "tone-withheld" } else { "tone-plain" }}"
    aria-label="Assignment check"
  >
    <header>
      <h3>"A fair split?"</h3>
      <span class="tag">{wording.split_name(@tally)}</span>
    </header>
    if @tally.visitors() == 0 {
      <p class="note">"Nobody is in this slice."</p>
    } else {
      <Split tally={@tally}/>
    }
  </section>
}

view Split(tally: Tally) {
  live share_b = F64(tally.b.visitors) / F64(tally.visitors())
  live written = wording.split(tally)
  live margin = tally.fair_margin()
  live axis = Axis { reach: max(2.0 * @margin, 1.2 * (@share_b - 0.5).abs()) }

  <p class="shares">
    <b class="swatch version-a">"A {@written.a}"</b>
    <b class="swatch version-b">"B {@written.b}"</b>
  </p>
  <div aria-hidden="true">
    <div class="gauge">
      <i
        class="fair"
        style.left="{@axis.place(-@margin)}%"
        style.right="{@axis.place(-@margin)}%"
      ></i>
      <i class="needle" style.left="{@axis.place(@share_b - 0.5)}%"></i>
    </div>
    <p class="scale note"><span>"more in A"</span><span>"even"</span><span>"more in B"</span></p>
  </div>
  <p class="note">
    "With {tally.visitors().with_noun("visitor", "visitors")}, a fair coin gives each version {@written.least} to {@written.most}, 999 times in 1,000."
  </p>
}
