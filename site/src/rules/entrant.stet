// One applicant in a trial, as each of its rows is serving them.
import ./case { Case }
import ./policy { Policy }
import ./rival { Rival, RivalCase }
import ./services { Services }
import ./shadow { Shadow }
import ./simulation { Simulation }

// `console` is a copy of the real case. The trial only watches that one, and runs the others.
pub type Entrant {
  pub readonly console: Case,
  pub readonly rivals: List<RivalCase>,
  pub readonly shadow: Shadow,
}
  // Every row has the same person, with the same answers, patience and luck.
  claim every it in @rivals { it.case.applicant == @console.applicant }
  claim @shadow.applicant == @console.applicant

// It's for someone who arrived at the simulation's latest tick.
pub fn Entrant.new(
  id: Int,
  rivals: [Rival],
  simulation: Simulation,
  services: Services,
  policy: Policy,
) -> Entrant {
  claim result.id() == id and result.is_served_by(rivals)
  claim result.rivals_keep_longest_wait(policy)

  console = simulation.find(id) else panic("a newcomer has a line")
  Entrant {
    console,
    rivals: rivals.map(rival => RivalCase(rival, console.applicant, services, policy)),
    shadow: Shadow(console.applicant, services),
  }
}

pub spec fn Entrant.is_served_by(self, rivals: [Rival]) -> Bool {
  @rivals.size == rivals.size and every i, rival in rivals { @rivals[i].rival == rival }
}

pub spec fn Entrant.rivals_keep_longest_wait(self, policy: Policy) -> Bool {
  every it in @rivals { it.case.keeps_longest_wait(policy) }
}

pub fn Entrant.id(self) -> Int { @console.applicant.id }

pub fn Entrant.is_finished(self) -> Bool {
  claim result
    == (@console.stage != :open
      and not @shadow.is_open()
      and every it in @rivals { it.case.stage != :open })

  not @console.is_open() and not @shadow.is_open() and not @rivals.any(it => it.case.is_open())
}

// Catches up with the tick that the simulation has just run.
pub fn Entrant.advance(edit self, simulation: Simulation, services: Services, policy: Policy) {
  claim @id() == old @id() and @rivals.size == old @rivals.size
  claim every i, it in @rivals { it.rival == (old @rivals)[i].rival }
  claim if not old @console.is_open() { identical(@console, old @console) }
  claim @rivals_keep_longest_wait(policy)

  if @console.is_open() {
    latest = simulation.find(@id()) else panic("a record is kept for far longer than a tick")
    if latest.applicant != @console.applicant { panic("a number always means the same person") }
    @console = latest
  }

  for edit rival in @rivals { rival.advance(services, policy) }
  @shadow.advance(services)
}
