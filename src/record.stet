// What became of each change and each pricing in a run, by the true time.
import ./bill { Bill }
import ./change { Outcome }
import ./protocol { Hold }
import ./scenario { Scenario }
import ./simulation { Entry }
import ./tariff { NodeId }
import ./timing { Micros }

// How many entries came before one in the run. Unlike the true time, it tells apart two things that
// happened in the same microsecond.
pub type Turn = Int

pub data ChangeRecord {
  begun_at: Micros = 0,
  begun_turn: Turn = 0,
  proposals: Map<NodeId, Micros> = Map(),
  stamped_at: Micros? = none,
  finished_at: Micros = 0,
  finished_turn: Turn = 0,
  outcome: Outcome? = none,
  applied: Map<NodeId, (Micros, Outcome)> = Map(),
}

pub data PricingRecord {
  asked_at: Micros = 0,
  holds: Set<Hold> = Set(),
  priced_at: Micros = 0,
  bill: Bill? = none,
}

// Its lists are in the same order as the scenario's.
pub data Record {
  changes: List<ChangeRecord>,
  pricings: List<PricingRecord>,
  out_of_bounds: Map<NodeId, Micros> = Map(),  // When each faulty clock was first seen to be.
}

pub fn Record.of_run(scenario: Scenario, seed: Int) -> Record {
  var record = Record {
    changes: List.filled(scenario.changes.size, ChangeRecord {}),
    pricings: List.filled(scenario.pricings.size, PricingRecord {}),
  }

  var turn = 0
  simulation.run(scenario, seed, entry => {
    record.add(turn, entry)
    turn += 1
  })

  record
}

// Returns none unless the change was committed.
pub fn ChangeRecord.timestamp(self) -> Micros? {
  if @outcome is some(:committed(timestamp)) { timestamp } else { none }
}

fn Record.add(edit self, turn: Turn, entry: Entry) {
  Entry { time, node, reading, what } = entry
  if not reading.contains(time) and not @out_of_bounds.has(node) { @out_of_bounds[node] = time }
  match what {
    :begun(id) => {
      @changes[id.number].begun_at = time
      @changes[id.number].begun_turn = turn
    }
    :received(from, :vote(id, proposal)) => @changes[id.number].proposals[from] = proposal
    :told(:stamped(id, _)) => @changes[id.number].stamped_at = time
    :told(:finished(id, outcome)) => {
      @changes[id.number].finished_at = time
      @changes[id.number].finished_turn = turn
      @changes[id.number].outcome = outcome
    }
    :told(:applied(id, outcome)) => @changes[id.number].applied[node] = (time, outcome)
    :asked(id) => @pricings[id].asked_at = time
    :told(:held(id, hold)) => _ = @pricings[id].holds.add(hold)
    :told(:released(id, last)) => _ = @pricings[id].holds.add(:undecided(last))
    :told(:priced(id, bill)) => {
      @pricings[id].priced_at = time
      @pricings[id].bill = bill
    }
    :received(_, _) | :missed(_, _) | :woke(_) | :clock_set(_) => {}
    :crashed | :restarted | :isolated(_) | :jumped(_) => {}
  }
}
