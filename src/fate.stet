// When each change in a finished run starts, if it does. It's worked out from the scenario and the
// outcomes, and shares no logic with the nodes, so that the audit can judge them by it.
import ./change { ChangeId }
import ./record { Record }
import ./scenario { Scenario }
import ./timing { Micros }

pub data Fate {
  start: Micros? = none,
  // The change's committed withdrawals, in the order of their lines.
  withdrawn_by: List<ChangeId> = [],
  too_late: List<ChangeId> = [],
}

// The list is in the same order as the scenario's.
pub fn fates(scenario: Scenario, record: Record) -> List<Fate> {
  var all = List.filled(scenario.changes.size, Fate {})
  for number, named in scenario.changes {
    timestamp = record.changes[number].timestamp() else continue
    match named.change.kind {
      :ordinary => all[number].start = timestamp
      :scheduled(from) => all[number].start = max(from, timestamp)
      // Its target is on an earlier line, and so has already been given its start.
      :withdrawal(target) if timestamp <= target.from => {
        all[target.change.number].start = none
        all[target.change.number].withdrawn_by.push(named.change.id)
      }
      :withdrawal(target) => all[target.change.number].too_late.push(named.change.id)
    }
  }

  all
}
