// A trial's figures, with a row for the console, each rival, and buying every lookup.
import fields
import extra/data_table { column }
import ../rules/differences { Verdict }
import ../rules/offer { Tolerance }
import ../rules/score { Score }
import ../rules/trial { Trial }
import ../session
import ../words/figures { money, money_with_cents }
import ../words/trial_words { console_settings, difference_text, rival_name, rival_settings }

data Row {
  name: Text,
  settings: Text,
  average: Text,
  lookups: Text,
  mispricing: Text,
  referrals: Text,
  lost: Text,
  largest: Text,
  difference: Text?,
  verdict: Verdict?,
}

Row is fields.Fields

fn row_for(name: Str, settings: Str, score: Score) -> Row {
  totals = score.totals
  Row {
    name,
    settings,
    average: money_with_cents(totals.average_cost()),
    lookups: money(totals.spent_on(:lookups)),
    mispricing: money(totals.spent_on(:mispricing)),
    referrals: "{totals.referred.with_commas()} for {money(totals.spent_on(:referrals))}",
    lost: "{totals.left.with_commas()} for {money(totals.spent_on(:lost))}",
    largest: money(score.largest_mispricing),
    difference: difference_text(score.differences),
    verdict: score.differences.verdict(),
  }
}

fn rows_for(trial: Trial, tolerance: Tolerance) -> List<Row> {
  settings = console_settings(tolerance, trial.console_tolerances.keys())
  var rows = List<Row>()
  rows.push(Row { ..row_for("Console", settings, trial.console), difference: none, verdict: none })
  for place, rival in trial.rivals {
    rows.push(row_for(rival_name(place), rival_settings(rival), trial.standings[place].score))
  }

  rows.push(row_for("Buying every lookup", "Waits for all three", trial.yardstick_score))
  rows
}

const figure_columns: List<(Text, Text)> = [
  ("average", "Per applicant"), ("lookups", "Lookups"), ("mispricing", "Mispricing"),
  ("referrals", "Referrals"), ("lost", "Lost customers"), ("largest", "Largest mispricing"),
  ("difference", "Difference"),
]

pub view TrialRows(trial: Trial) {
  live columns = [column("name", "Policy", sortable: false)]
    + figure_columns.map(((field, label)) => column(field, label, sortable: false, numeric: true))
    + [column("verdict", "Verdict", sortable: false)]
  live rows = rows_for(trial, session.policy.tolerance)
  live table = data_table.table(@rows, row => row.name, @columns)

  <data_table.Table class="trial-rows" table={@table} label="Trial figures">
    view cell(row, field) {
      match field {
        "name" => <span class="policy">
          <strong>{row.name}</strong>" "<small>{row.settings}</small>
        </span>
        "average" => <strong>{row.average}</strong>
        "difference" => <span class="difference">{row.difference else ""}</span>
        "verdict" => if row.verdict is some(verdict) {
          <span class="is-{verdict.name}">{verdict.label}</span>
        }
        else => <span>{@table.cell_text(row, field)}</span>
      }
    }
  </data_table.Table>
}
