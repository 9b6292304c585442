// The lines that applicants are served on.
import ./lookup_mark { LookupMark }
import ./range_bar { RangeBar }
import ../rules/case { Case }
import ../rules/lookups { Lookup }
import ../rules/simulation { least_lines }
import ../session
import ../words/story { LookupState, headline, home_text, lookup_news }

pub view Board() {
  <section class="panel board" aria-label="Applicants">
    <header><h2>"Applicants"</h2><RangeLegend/></header>
    <ol>
      for line in session.simulation.lines key line.case.applicant.id {
        <li><Line case={line.case}/></li>
      }
      for _ in session.simulation.lines.size..least_lines {
        <li class="vacant">"This line is free"</li>
      }
    </ol>
    <LookupLegend/>
  </section>
}

view Line(case: Case) {
  live news = headline(case)

  <button
    class="plain line"
    class.open={case.is_open()}
    aria-pressed={
      session.inspected?.applicant.id == case.applicant.id and session.inspected_rival is none
    }
    on.click={session.inspect(case.applicant.id)}
  >
    <span class="who">
      <strong>{case.applicant.name}</strong>
      <small>{home_text(case.applicant.form)}</small>
    </span>
    <span class="lookups">
      for lookup in Lookup.all { <CaseLookup case={case} lookup={lookup}/> }
    </span>
    <RangeBar case={case}/>
    <span class="verdict">
      <strong class="tone-{@news.status.name}">{@news.title}</strong>
      <small>{@news.detail}</small>
    </span>
  </button>
}

view CaseLookup(case: Case, lookup: Lookup) {
  live news = lookup_news(case, lookup)
  live label = "{lookup.title}. {@news.text}"

  <LookupMark
    lookup={lookup}
    state={@news.state}
    progress={@news.progress}
    role="img"
    aria-label={@label}
    data-tip={@label}
  />
}

view RangeLegend() {
  <ul class="legend">
    <li><span class="swatch possible"></span>"Still possible"</li>
    <li
      tabindex="0"
      data-tip="What full information would give. You can see it, and the console can't."
    >
      <span class="truth"></span>"Full price"
    </li>
    <li><span class="swatch hatched"></span>"May be ineligible"</li>
  </ul>
}

const legend: List<(LookupState, Text)> = [
  (:given, "On the form"), (:asking, "Under way"), (:answered, "Answered"),
  (:skipped, "Not bought"), (:abandoned, "Dropped"), (:failed, "Failed"),
  (:unavailable, "Unavailable"),
]

view LookupLegend() {
  <ul class="legend">
    for (state, label) in legend key state {
      <li><LookupMark class="tiny" lookup={:building} state={state} progress={0.6}/>{label}</li>
    }
  </ul>
}
