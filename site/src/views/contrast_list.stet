// The applicants whose cost differs most between one rival and the console.
import fields
import extra/data_table { column }
import widgets/tabs
import ../rules/case { Case }
import ../rules/contrasts { Contrast }
import ../rules/rival { Side }
import ../rules/trial { Trial }
import ../session
import ../words/figures { money }
import ../words/story { headline }
import ../words/trial_words { rival_letter, rival_name, side_name, whose_case }

pub view SeeingWhy(trial: Trial) {
  var picked = 0

  <section class="why" aria-label="Biggest differences">
    <header>
      <h3>"Biggest differences"</h3>
      <tabs.Tabs
        id="why"
        aria-label="Rival to compare with the console"
        items={List.filled_by(trial.rivals.size, place => place)}
        selected={@picked}
        on.select={@picked = value}
      >
        view label(place) { {rival_name(place)} }
      </tabs.Tabs>
    </header>
    <tabs.Panel id="why">
      contrasts = trial.standings[@picked].contrasts.largest
      if contrasts.is_empty() {
        <p class="same">
          "Nobody differs. Everyone counted cost rival {rival_letter(@picked)} the same as the console."
        </p>
      } else {
        <ContrastList contrasts={contrasts} side={:rival(@picked, trial.rivals[@picked])}/>
      }
    </tabs.Panel>
  </section>
}

// The cells find the two cases by `id`, since a row can only hold plain values.
data Row { id: Int, name: Text, console: Text, rival: Text }
Row is fields.Fields

view ContrastList(contrasts: List<Contrast>, side: Side) {
  live columns = [
    column("name", "Applicant", sortable: false),
    column("console", "Console", sortable: false),
    column("rival", side_name(side), sortable: false),
  ]
  live rows = contrasts.map(it => Row {
    id: it.console.applicant.id,
    name: it.console.applicant.name,
    console: money(it.console_cost),
    rival: money(it.rival_cost),
  })

  live table = data_table.table(@rows, row => "{row.id}", @columns)

  <data_table.Table class="contrasts" table={@table} label="{side_name(side)} against the console">
    view cell(row, field) {
      contrast = contrasts.first_where(it => it.console.applicant.id == row.id) else return
      match field {
        "name" => <span>"No. {row.id.with_commas()}, {row.name}"</span>
        "console" => <Ending case={contrast.console} side={:console} cost={row.console}/>
        else => <Ending case={contrast.rival.case} side={side} cost={row.rival}/>
      }
    }
  </data_table.Table>
}

view Ending(case: Case, side: Side, cost: Str) {
  live news = headline(case)
  live is_shown = session.inspected_side == side and session.inspected?.applicant == case.applicant

  <span>
    <button
      class="link tone-{@news.status.name}"
      aria-label="{@news.title}. {whose_case(side)} for {case.applicant.name}, up close"
      aria-pressed={@is_shown}
      on.click={session.inspect_from_trial(case, side)}
    >
      {@news.title}
    </button>
    <span class="muted">", costing "</span>
    <strong>{cost}</strong>
  </span>
}
