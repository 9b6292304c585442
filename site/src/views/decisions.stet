// A case's decisions in order, each with the expected cost of the moves that were weighed.
import icons { Icon }
import ../rules/case { Case, Decision }
import ../words/figures { money_with_cents, seconds }
import ../words/reasoning { options, prompt, why_no_quote }

pub view Decisions(case: Case) {
  <section class="decisions">
    <header><h3>"How it decided"</h3><small>"Expected cost from then on"</small></header>
    <ol>
      for i, decision in case.decisions key i {
        <li>
          <p class="prompt"><time>{seconds(decision.at)}</time>" {prompt(case, decision)}"</p>
          <Options decision={decision}/>
        </li>
      }
      if case.stage == :left {
        <li>
          <p class="prompt tone-left"><time>{seconds(case.waited)}</time>" The customer left"</p>
        </li>
      }
    </ol>
  </section>
}

view Options(decision: Decision) {
  live weighed = options(decision)
  live dearest =
    @weighed.map(option => option.cost).max() else panic("referring is always an option")

  for i, option in @weighed key i {
    <p class="option" class.chosen={i == 0} style.--share="{option.cost * 100.0 / @dearest}%">
      if i == 0 { <Icon name={icons.check} role="img" aria-label="Chosen"/> }
      <span class="move">{option.text}</span>
      <span class="cost">{money_with_cents(option.cost)}</span>
    </p>
  }
  if why_no_quote(decision.position) is some(reason) { <p class="barred">{reason}</p> }
}
