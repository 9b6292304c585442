import ../rules/helpers { by_the_river, finish, flood_crawling, knowing }
import ../rules/lookups { per_lookup }
import ../rules/knowledge { Knowledge }
import ../rules/policy { Policy }
import ../rules/services { healthy }

fn refusal(known: Knowledge) -> Text? {
  why_no_quote(Position { known, can_answer: per_lookup(_ => true), tolerance: 7 })
}

test "each reason for holding a quote back is given" {
  expect refusal(knowing(500, flood: (3, 3))) == "No quote: the home is ineligible"
  expect refusal(knowing(500, flood: (2, 3))) == "No quote: an answer could make it ineligible"
  expect refusal(knowing(500, building: (0, 1))) is none

  // $1,320 to $1,416 is 7.3%.
  expect refusal(knowing(500, flood: (0, 1), claims: (1, 1)))
    == "No quote: the range is 8% wide, and the limit is 7%"
}

test "giving up on a slow call isn't put down to an answer" {
  var case = Case(by_the_river(1), healthy, Policy {})
  finish(edit case, flood_crawling)
  expect case.decisions.map(decision => prompt(case, decision))
    == ["The form arrives", "No news, so a second look"]
}
