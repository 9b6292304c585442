// Puts a decision into words: what prompted it, and how the kinds of move compared.
import ./figures { lookup_list, money }
import ../rules/case { Case, Decision }
import ../rules/moves { Move }
import ../rules/offer { is_narrow, offer }
import ../rules/relevance { Position }

// What had just happened when the console made this decision.
pub fn prompt(case: Case, decision: Decision) -> Text {
  if decision.at == 0 { return "The form arrives" }
  if decision.is_time_up { return "Time's up" }
  news = case.calls
    .filter(call => call.reply != :pending and call.started + call.lasted == decision.at)
    .map(call => "{call.lookup.title} {call.reply.name}")

  if news.is_empty() { "No news, so a second look" } else { news.join(". ") }
}

pub type Kind = ask | wait | quote | refer

pub data Option { kind: Kind, text: Text, cost: F64 }

// The best move of each kind that was allowed. The first is the one that was made.
pub fn options(decision: Decision) -> List<Option> {
  var best = List<Option>()
  for choice in decision.choices {
    (kind, text) = describe(choice.move)
    if not best.any(option => option.kind == kind) {
      best.push(Option { kind, text, cost: choice.expected_cost })
    }
  }

  best
}

fn describe(move: Move) -> (Kind, Text) {
  match move {
    :ask(lookups) => (:ask, "Ask for {lookup_list(lookups)}")
    :wait(lookups) => (:wait, "Wait for {lookup_list(lookups)}")
    :quote(price) => (:quote, "Quote {money(price)}")
    :refer => (:refer, "Refer to staff")
  }
}

// Why a quote wasn't among the options, if it wasn't.
pub fn why_no_quote(position: Position) -> Text? {
  claim (result is none) == (offer(position.known, position.tolerance) is not none)

  range = position.known.price_range() else return "No quote: the home is ineligible"
  if position.known.may_be_ineligible() { return "No quote: an answer could make it ineligible" }
  if is_narrow(range, position.tolerance) { return none }

  // Rounding up keeps a range that's just too wide from reading as equal to the limit.
  width = ((range.high - range.low) * 100).ceil_div(range.low)
  "No quote: the range is {width}% wide, and the limit is {position.tolerance}%"
}
