import ./helpers { by_the_river, flood_crawling, flood_down }
import ./services { healthy }

test "a wait that isn't over is counted as it would end, and corrected at each change" {
  policy = Policy { referral_cost: 70, lost_customer_cost: 200 }
  shadow = Shadow(by_the_river(1, patience: 10_000), healthy)
  var yardstick = Yardstick(shadow, flood_crawling, policy)
  expect yardstick.tally.cost() == 26 + 200
  yardstick.advance(healthy)
  expect yardstick.tally.cost() == 26
  yardstick.advance(flood_down)
  expect yardstick.tally.cost() == 26 + 70

  // They've been referred by now, so it's too late to mend the service.
  yardstick.advance(healthy)
  expect yardstick.tally.cost() == 26 + 70
}
