// Ready-made kinds of trouble, each of which sets all three services.
import ./lookups { per_lookup }
import ./services { Service, Services, healthy }

pub table Scenario | title: Str {
  calm             | "All healthy"
  slow_flood       | "Slow flood data"
  building_outage  | "Building outage"
  flaky_claims     | "Flaky claims"
  brownout         | "Everything slow"
}

pub fn Scenario.services(self) -> Services {
  match self {
    :calm => healthy
    :slow_flood => Services { ..healthy, flood: Service { delay: 14_000 } }
    :building_outage => Services {
      ..healthy,
      building: Service { ..healthy.building, is_down: true },
    }
    :flaky_claims => Services { ..healthy, claims: Service { delay: 3_000, failure_percent: 60 } }
    :brownout => per_lookup(_ => Service { delay: 9_000 })
  }
}
