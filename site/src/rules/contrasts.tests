import ./helpers { by_the_river }
import ./policy { Policy }
import ./rival { Rival }
import ./services { healthy }

// The numbers that are listed, when nos. 1, 2 and so on differ from the console by these amounts.
fn listed(differences: [Dollars]) -> List<Int> {
  var contrasts = Contrasts()
  for i, difference in differences {
    person = by_the_river(1, id: i + 1)
    contrasts.add(Contrast {
      console: Case(person, healthy, Policy {}),
      console_cost: 200,
      rival: RivalCase(Rival { tolerance: 10 }, person, healthy, Policy {}),
      rival_cost: 200 + difference,
    })
  }

  contrasts.largest.map(contrast => contrast.console.applicant.id)
}

test "the five largest differences are listed, either way, with ties to the lower number" {
  expect listed([7, -166, 0, 7, 20, -7, 7, 3, 166]) == [2, 9, 5, 1, 4]
}

test "anyone who cost the same is left out" {
  expect listed([0, 0, 1, 0]) == [3]
  expect listed([0, 0]).is_empty() and listed([]).is_empty()
}
