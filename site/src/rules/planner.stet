// Puts the search together: first which girder goes where, and then how far each is shifted.
import ./fit { Placement }
import ./pairing
import ./plan { Plan }
import ./project { Project }
import ./records { Position }
import ./shifts

pub fn suggest(project: Project) -> Plan {
  claim result.records == project.records

  records = project.records
  var plan = Plan(project)
  pairs = pairing.pair_up(records, plan.layout)
  starts = shifts.choose_starts(pairs.chain, span => {
    fit.centred_start(records, span, pairs.girder(span) else panic("the span is in the chain"))
  })

  for span, start in starts {
    if start is some(position) and pairs.girder(span) is some(girder) {
      // An offer that's refused leaves its span unresolved, which is safe.
      _ = plan.offer(span, Placement { girder, start: Position(position) })
    }
  }

  plan
}
