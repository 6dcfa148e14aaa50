// The charts that slice the experiment. They only show how many visitors there are, since a chart
// of who bought would be a look at many slices that never joined the list.

import ../rules/breakdown { Bar }
import ../rules/segments { Facet }
import ../state/commands
import ../state/shown
import ../wording
import ./signup_chart { SignupChart }

pub view Filters() {
  <div class="filters">
    <section class="panel">
      <BarChart facet={:device}/>
      <p class="note key">
        "Bars count visitors in "
        <b class="swatch version-a">"A"</b>
        " and "
        <b class="swatch version-b">"B"</b>
        ". Click one, or tick several. A dot marks those you've seen."
      </p>
    </section>
    <section class="panel"><BarChart facet={:country}/></section>
    <SignupChart/>
    <section class="panel behavior">
      <BarChart facet={:promo}/>
      <BarChart facet={:pace}/>
    </section>
  </div>
}

view BarChart(facet: Facet) {
  live bars = breakdown.bars(facet, shown.slice, shown.population, shown.review)

  <div id="chart-{facet.name}" role="group" aria-label={facet.label}>
    <header>
      <h3>{facet.label}</h3>
      if facet.is_after_assignment { <span class="note">"after assignment"</span> }
    </header>
    for bar in @bars key bar.segment { <BarRow bar={bar}/> }
  </div>
}

view BarRow(bar: Bar) {
  <div class="bar-row" class.left-out={not shown.slice.keeps(bar.segment)}>
    <input
      type="checkbox"
      aria-label="Include {bar.segment.label}"
      checked={bar.is_picked}
      on.change={commands.pick(bar.segment, is_adding: true)}
    />
    <button
      class="plain"
      aria-label={bar.segment.label}
      aria-pressed={bar.is_picked}
      on.click={commands.pick(bar.segment, is_adding: event.shift)}
    >
      <span class="name">
        {bar.segment.label}
        if bar.verdict is some(verdict) { <i class="seen {wording.tone(verdict)}"></i> }
      </span>
      <span class="pair">
        <i class="version-a" style.width="{bar.length_a}%"></i>
        <i class="version-b" style.width="{bar.length_b}%"></i>
      </span>
      <span class="count note">{bar.visitors.with_commas()}</span>
    </button>
  </div>
}
