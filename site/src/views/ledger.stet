// The latest finished cases, to sort, search and filter.
import fields
import extra/data_table { DataTable, FilterOption, Query, column }
import ../rules/journal { Record, records_kept }
import ../rules/lookups { Dollars }
import ../rules/services { Millis }
import ../session
import ../words/figures { money, range_text, seconds }
import ../words/story { Status, headline, range_caveat }

data Row {
  id: Int,
  name: Text,
  status: Status,
  ending: Text,
  range: Text,
  caveat: Text?,
  full_price: Dollars?,
  mispricing: Dollars,
  fees: Dollars,
  waited: Millis,
  cost: Dollars,
}

Row is fields.Fields

fn row_for(record: Record) -> Row {
  (case, tally) = (record.case, record.tally)
  news = headline(case)
  Row {
    id: case.applicant.id,
    name: case.applicant.name,
    status: news.status,
    ending: news.title,
    range: range_text(case.known.price_range()),
    caveat: range_caveat(case.known),
    full_price: case.full_price(),
    mispricing: tally.spent_on(:mispricing),
    fees: tally.fees,
    waited: case.waited,
    cost: tally.cost(),
  }
}

pub view Ledger() {
  var query = Query { page_size: 10 }

  live columns = [
    column("id", "No.", numeric: true, searchable: false),
    column("name", "Applicant"),
    column("status", "Outcome", filter: true, options: outcome_options()),
    column("range", "Final range", sortable: false, searchable: false),
    figure("full_price", "Full price"),
    figure("waited", "Waited"),
    figure("fees", "Lookups"),
    figure("mispricing", "Mispricing"),
    figure("cost", "Total cost"),
  ]
  live rows = session.simulation.journal.records.map(row_for)
  live table = data_table.table(
    @rows,
    row => "{row.id}",
    @columns,
    query: @query,
    default_sort: "-id",
    on.query: @query = value,
  )

  <section class="panel ledger" aria-label="Finished cases">
    <header>
      <h2>"Finished cases"</h2>
      <small class="muted">
        "The latest {records_kept} are kept. Pause to hold the list still."
      </small>
    </header>
    <DataTable table={@table} label="Finished cases" empty="No case has finished yet.">
      view cell(row, field) { <Cell row={row} field={field}/> }
    </DataTable>
  </section>
}

fn outcome_options() -> List<FilterOption> {
  [Status.quoted, Status.referred, Status.left].map(it => FilterOption {
    value: it.name,
    label: it.label,
  })
}

fn figure(field: Str, label: Str) -> data_table.Column {
  column(field, label, numeric: true, searchable: false)
}

view Cell(row: Row, field: Str) {
  match field {
    // On a phone this is the card's title, which the table doesn't label.
    "id" => <span><span class="narrow-only">"No. "</span>"{row.id}"</span>
    "name" => <button class="link" on.click={session.inspect(row.id)}>{row.name}</button>
    "status" => <span class="tone-{row.status.name}">{row.ending}</span>
    "range" => <span>
      {row.range}
      if row.caveat is some(caveat) { <small class="caveat tone-left">" {caveat}"</small> }
    </span>
    "full_price" => <span>{row.full_price.map(money) else "Ineligible"}</span>
    "waited" => <span>{seconds(row.waited)}</span>
    "fees" => <span>{money(row.fees)}</span>
    "mispricing" => <span>{money(row.mispricing)}</span>
    else => <strong>{money(row.cost)}</strong>
  }
}
