// The nodes, the messages between them and the true time. The caller decides what each clock says,
// which packets arrive, how often and in what order, and when a node restarts.
import ./node { Node, Prompt }
import ./protocol { Action, Message, Notice, Timer }
import ./tariff { NodeId }
import ./timing { Micros, Reading }

pub type PacketId = Int
pub data Packet { from: NodeId, to: NodeId, message: Message }

// What a node did in one step.
pub data Effects {
  sent: List<PacketId> = [],
  timers: List<(Micros, Timer)> = [],
  notices: List<Notice> = [],
}

pub type Cluster {
  pub readonly nodes: List<Node>,
  pub readonly in_flight: Map<PacketId, Packet> = Map(),
  next_packet: PacketId = 0,
  pub readonly now: Micros = 0,           // The true time, which no node can see.
  pub readonly clocks_held: Bool = true,  // Every reading so far contained the true time.
}

pub fn Cluster.new(node_count: Size) -> Cluster {
  Cluster { nodes: List.filled(node_count, Node()) }
}

pub fn Cluster.advance_to(edit self, time: Micros) {
  require time >= @now

  @now = time
}

pub fn Cluster.prompt(edit self, node: NodeId, prompt: Prompt, reading: Reading) -> Effects {
  require node < @nodes.size
  require if prompt is :begin(change) { change.id.coordinator == node }

  @clocks_held = @clocks_held and reading.contains(@now)
  actions = @nodes[node].handle(prompt, reading)
  @carry_out(node, actions)
}

// The packet stays in flight, and may arrive again, until it's discarded.
pub fn Cluster.deliver(edit self, id: PacketId, reading: Reading) -> Effects {
  require @in_flight.has(id)

  Packet { from, to, message } = @in_flight[id]
  @clocks_held = @clocks_held and reading.contains(@now)
  actions = @nodes[to].receive(from, message, reading)
  @carry_out(to, actions)
}

pub fn Cluster.discard(edit self, id: PacketId) { _ = @in_flight.swap_remove(id) }

fn Cluster.carry_out(edit self, from: NodeId, actions: [Action]) -> Effects {
  var effects = Effects {}
  for action in actions {
    match action {
      :send(to, message) => {
        @in_flight[@next_packet] = Packet { from, to, message }
        effects.sent.push(@next_packet)
        @next_packet += 1
      }
      :set_timer(delay, timer) => effects.timers.push((delay, timer))
      :tell(notice) => effects.notices.push(notice)
    }
  }

  effects
}
