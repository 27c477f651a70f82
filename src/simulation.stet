// Plays a scenario on a cluster, with simulated clocks, crashes and network.
import random
import ./change { ChangeId }
import ./cluster { Cluster, Effects, Packet, PacketId }
import ./drift { DriftingClock }
import ./node { Prompt }
import ./protocol { Message, Notice, PricingId, Timer }
import ./scenario { Event, Network, Percent, Scenario }
import ./tariff { NodeId }
import ./timing { Micros, Reading }

// Something that happened on a node, with the true time and what the node's clock said.
pub data Entry { time: Micros, node: NodeId, reading: Reading, what: Happening }

pub type Happening =
  | begun(ChangeId)
  | asked(PricingId)
  | received(from: NodeId, Message)
  | missed(from: NodeId, Message)
  | woke(Timer)
  | told(Notice)
  | crashed
  | restarted
  | isolated(length: Micros)
  | jumped(amount: Micros)

// A task that names a count of crashes is void if the node has crashed again since.
type Task =
  | play(Event)
  | arrive(PacketId, is_repeat: Bool)
  | fire(NodeId, crashes: Int, Timer)
  | restart(NodeId, crashes: Int)

data Scheduled { time: Micros, order: Int, task: Task }

type Machine {
  clock: DriftingClock,
  crashes: Int = 0,
  down_until: Micros? = none,
  isolated_until: Micros = 0,
  backlog: List<Prompt> = [],  // Requests whose users are waiting for it to come back up.
}

type Simulation {
  cluster: Cluster,
  machines: List<Machine>,
  network: Network,
  rng: random.Rng,
  agenda: Heap<Scheduled> = Heap(),
  scheduled_count: Int = 0,
  entries: List<Entry> = [],
}

// Runs until there's nothing left to do, and passes each entry to `observe` in order.
pub fn run<E>(scenario: Scenario, seed: Int, observe: fn(Entry) fails E) {
  var simulation = Simulation {
    cluster: Cluster(scenario.shards.size),
    machines: scenario.shards.map(shard => Machine { clock: shard.clock }),
    network: scenario.network,
    rng: random.new(seed),
  }

  for (time, event) in scenario.events { simulation.schedule(time, :play(event)) }
  while simulation.agenda.pop(is_sooner) is some(next) {
    simulation.cluster.advance_to(next.time)
    simulation.perform(next.task, scenario)
    for entry in simulation.entries { observe(entry) }
    simulation.entries.clear()
  }
}

fn is_sooner(a: Scheduled, b: Scheduled) -> Bool { (a.time, a.order) < (b.time, b.order) }

fn Simulation.schedule(edit self, delay: Micros, take task: Task) {
  @agenda.push(Scheduled { time: @cluster.now + delay, order: @scheduled_count, task }, is_sooner)
  @scheduled_count += 1
}

fn Simulation.perform(edit self, task: Task, scenario: Scenario) {
  match task {
    :play(event) => @play(event, scenario)
    :arrive(id, is_repeat) => @arrive(id, is_repeat)
    :fire(node, crashes, _) | :restart(node, crashes) if crashes < @machines[node].crashes => {}
    :fire(node, _, timer) => @prompt(node, :timer(timer))
    :restart(node, _) => @restart(node)
  }
}

fn Simulation.play(edit self, event: Event, scenario: Scenario) {
  match event {
    :change(number) => {
      change = scenario.changes[number].change
      @prompt(change.id.coordinator, :begin(change))
    }
    :price(id) => @prompt(scenario.pricings[id].via, :price(id, scenario.pricings[id].call))
    :crash(node, length) => @crash(node, length)
    :isolate(node, length) => {
      @machines[node].isolated_until = max(@machines[node].isolated_until, @cluster.now + length)
      @note(node, :isolated(length))
    }
    :jump(node, amount) => {
      @machines[node].clock.jump(@cluster.now, amount)
      @note(node, :jumped(amount))
    }
  }
}

fn Simulation.crash(edit self, node: NodeId, length: Micros) {
  until = max(@machines[node].down_until else @cluster.now, @cluster.now + length)
  @machines[node].down_until = until
  @machines[node].crashes += 1
  @schedule(until - @cluster.now, :restart(node, @machines[node].crashes))
  @note(node, :crashed)
}

fn Simulation.restart(edit self, node: NodeId) {
  @machines[node].down_until = none
  @prompt(node, :restart)
  for request in replace(edit @machines[node].backlog, []) { @prompt(node, request) }
}

fn Simulation.prompt(edit self, node: NodeId, take prompt: Prompt) {
  if @is_down(node) { return @machines[node].backlog.push(prompt) }
  effects = @cluster.prompt(node, prompt, @reading(node))
  match prompt {
    :begin(change) => @note(node, :begun(change.id))
    :price(id, _) => @note(node, :asked(id))
    :restart => @note(node, :restarted)
    :timer(_) if effects == Effects {} => {}  // What it was waiting for has already come.
    :timer(timer) => @note(node, :woke(timer))
  }

  @follow(node, effects)
}

fn Simulation.arrive(edit self, id: PacketId, is_repeat: Bool) {
  packet = @cluster.in_flight[id]
  if @is_down(packet.to) or @is_cut_off(packet) { return @lose(id, packet) }

  @note(packet.to, :received(packet.from, packet.message))
  effects = @cluster.deliver(id, @reading(packet.to))
  @follow(packet.to, effects)
  if packet.from != packet.to and not is_repeat and @happens(@network.repeat) {
    @transmit(id, is_repeat: true)
  } else {
    @cluster.discard(id)
  }
}

fn Simulation.follow(edit self, node: NodeId, effects: Effects) {
  for notice in effects.notices { @note(node, :told(notice)) }
  for (delay, timer) in effects.timers {
    @schedule(delay, :fire(node, @machines[node].crashes, timer))
  }

  for id in effects.sent {
    packet = @cluster.in_flight[id]
    if packet.to == node {
      @schedule(0, :arrive(id, false))
    } else if @is_cut_off(packet) or @happens(@network.loss) {
      @lose(id, packet)
    } else {
      @transmit(id, is_repeat: false)
    }
  }
}

fn Simulation.transmit(edit self, id: PacketId, is_repeat: Bool) {
  delay = @network.delay + @rng.between(0, @network.jitter)
  @schedule(delay, :arrive(id, is_repeat))
}

fn Simulation.lose(edit self, id: PacketId, packet: Packet) {
  @note(packet.to, :missed(packet.from, packet.message))
  @cluster.discard(id)
}

fn Simulation.is_down(self, node: NodeId) -> Bool { @machines[node].down_until is not none }

fn Simulation.is_cut_off(self, packet: Packet) -> Bool {
  packet.from != packet.to
    and [packet.from, packet.to].any(node => @cluster.now < @machines[node].isolated_until)
}

fn Simulation.happens(edit self, chance: Percent) -> Bool { @rng.below(100) < chance }

fn Simulation.reading(self, node: NodeId) -> Reading { @machines[node].clock.reading(@cluster.now) }

fn Simulation.note(edit self, node: NodeId, take what: Happening) {
  @entries.push(Entry { time: @cluster.now, node, reading: @reading(node), what })
}
