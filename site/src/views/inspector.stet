// Everything about one case, and why the console did what it did.
import ./decisions { Decisions }
import ./funnel { Funnel }
import ./lookup_mark { LookupMark }
import ../rules/case { Case }
import ../rules/lookups { Lookup, answer_name, grades }
import ../session
import ../words/figures { money, range_text }
import ../words/story { headline, home_text, lookup_news, range_caveat }
import ../words/trial_words { rival_settings, side_name, whose_case }

pub view Inspector() {
  <aside id="inspector" class="panel" aria-label="One applicant">
    <header>
      <h2>"Up close"</h2>
      <label class="follow">
        <input
          type="checkbox"
          role="switch"
          checked={session.is_following}
          on.change={session.set_following(checked)}
        />
        "Follow new arrivals"
      </label>
    </header>
    if session.inspected is some(case) {
      <CaseDetails key={case.applicant.id} case={case}/>
    } else {
      <p class="empty">"Pick an applicant to see how the console decided."</p>
    }
  </aside>
}

view CaseDetails(case: Case) {
  live news = headline(case)

  form = case.applicant.form

  <div class="summary">
    if session.inspected_side is some(side) {
      <p class="whose">
        <strong>{whose_case(side)}</strong>
        if side is :rival(_, rival) { " "<small>{rival_settings(rival)}</small> }
      </p>
    }
    <div class="person">
      <h3>{case.applicant.name}</h3>
      <p>"{home_text(form)}, {money(form.value * 1_000)} to rebuild, {form.history.label}"</p>
    </div>
    <dl class="facts">
      <div>
        <dt>"Still possible"</dt>
        <dd>{range_text(case.known.price_range())}</dd>
        if range_caveat(case.known) is some(caveat) { <dd class="note tone-left">{caveat}</dd> }
      </div>
      <div>
        <dt>"Full price"</dt>
        <dd>{case.full_price().map(money) else "Ineligible"}</dd>
      </div>
      <div>
        <dt>{side_name(session.inspected_side else :console)}</dt>
        <dd class="tone-{@news.status.name}">{@news.title}</dd>
        <dd class="note">{@news.detail}</dd>
      </div>
    </dl>
    <Funnel case={case}/>
    <ul class="answers">
      for lookup in Lookup.all { <Answers case={case} lookup={lookup}/> }
    </ul>
  </div>
  <Decisions case={case}/>
}

view Answers(case: Case, lookup: Lookup) {
  live news = lookup_news(case, lookup, rival: session.inspected_rival)

  span = case.known.spans.get(lookup)

  <li>
    <LookupMark
      lookup={lookup}
      state={@news.state}
      progress={@news.progress}
      role="img"
      aria-label={lookup.title}
    />
    <span class="grades">
      for grade in grades {
        if span.has(grade) {
          <b class.certain={span.is_known()}>{answer_name(lookup, grade)}</b>
        } else {
          <del>{answer_name(lookup, grade)}</del>
        }
      }
    </span>
    <small>{@news.text}</small>
  </li>
}
