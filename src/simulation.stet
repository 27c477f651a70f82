// Plays a scenario on a cluster, with simulated clocks, crashes and network.
import random
import ./alarms { AlarmClock, Errand }
import ./change { ChangeId }
import ./cluster { Cluster, Effects, Packet, PacketId }
import ./node { Prompt }
import ./protocol { Message, Notice, PricingId, Timer }
import ./scenario { Network, Percent, Scenario }
import ./tariff { NodeId }
import ./timing { Micros, Reading }

// Something that happened on a node, with the true time and what the node's clock said.
pub data Entry { time: Micros, node: NodeId, reading: Reading, what: Happening }

pub type Happening =
  | begun(ChangeId)
  | asked(PricingId)
  | received(from: NodeId, Message)
  | missed(from: NodeId, Message)
  | woke(Timer)
  | clock_set(Timer)
  | told(Notice)
  | crashed
  | restarted
  | isolated(length: Micros)
  | jumped(amount: Micros)

type EventNumber = Size  // A position in the scenario's events.

// A task that names a count of crashes is void if the node has crashed again since.
type Task =
  | play(EventNumber)
  | arrive(PacketId, is_repeat: Bool)
  | fire(NodeId, crashes: Int, Timer)
  | restart(NodeId, crashes: Int)
  | set_clock(NodeId)

data Appointment { time: Micros, order: Int, task: Task }

type Machine {
  clock: AlarmClock,
  crashes: Int = 0,
  down_until: Micros? = none,
  isolated_until: Micros = 0,
  backlog: List<EventNumber> = [],  // The changes and calls that are waiting for it to restart.
}

type Simulation {
  cluster: Cluster,
  machines: List<Machine>,
  network: Network,
  rng: random.Rng,
  agenda: Heap<Appointment> = Heap(),
  last_order: Int = 0,
  settings: Set<(NodeId, Micros)> = Set(),  // Those on the agenda. The rest change nothing.
  entries: List<Entry> = [],
}

// Runs until there's nothing left to do, and passes each entry to `observe` in order.
pub fn run<E>(scenario: Scenario, seed: Int, observe: fn(Entry) fails E) {
  var simulation = Simulation {
    cluster: Cluster(scenario.shards.size),
    machines: scenario.shards.map(shard => Machine { clock: AlarmClock(shard.clock) }),
    network: scenario.network,
    rng: random.new(seed),
  }

  for number, (time, _) in scenario.events { simulation.book(time, :play(number)) }
  while simulation.agenda.pop(is_sooner) is some(next) {
    simulation.cluster.advance_to(next.time)
    simulation.perform(next.task, scenario)
    for entry in simulation.entries { observe(entry) }
    simulation.entries.clear()
  }
}

fn is_sooner(a: Appointment, b: Appointment) -> Bool { (a.time, a.order) < (b.time, b.order) }

fn Simulation.book(edit self, delay: Micros, take task: Task) {
  order = @next_order()
  @agenda.push(Appointment { time: @cluster.now + delay, order, task }, is_sooner)
}

fn Simulation.next_order(edit self) -> Int {
  @last_order += 1
  @last_order
}

fn Simulation.perform(edit self, task: Task, scenario: Scenario) {
  match task {
    :play(number) => @play(number, scenario)
    :arrive(id, is_repeat) => @arrive(id, is_repeat)
    :fire(node, crashes, _) | :restart(node, crashes) if crashes < @machines[node].crashes => {}
    :fire(node, _, timer) => @prompt(node, :timer(timer))
    :restart(node, _) => @restart(node, scenario)
    :set_clock(node) => {
      @settings.swap_remove((node, @cluster.now))
      for errand in @machines[node].clock.set(@cluster.now) { @run_errand(node, errand) }
    }
  }
}

// An event is played at its line's time, or when the node that it's handed to is back up.
fn Simulation.play(edit self, number: EventNumber, scenario: Scenario) {
  (line_time, event) = scenario.events[number]
  if scenario.handed_to(event) is some(node) and @is_down(node) {
    return @machines[node].backlog.push(number)
  }

  match event {
    :change(index) => {
      change = scenario.changes[index].change
      @prompt(change.id.coordinator, :begin(change, @cluster.now - line_time))
    }
    :price(id) => @prompt(scenario.pricings[id].via, :price(id, scenario.pricings[id].call))
    :crash(node, length) => @crash(node, length)
    :isolate(node, length) => {
      @machines[node].isolated_until = max(@machines[node].isolated_until, @cluster.now + length)
      @note(node, :isolated(length))
    }
    :jump(node, amount) => {
      for errand in @machines[node].clock.jump(amount, @cluster.now) { @run_errand(node, errand) }
      @note(node, :jumped(amount))
    }
  }
}

fn Simulation.crash(edit self, node: NodeId, length: Micros) {
  until = max(@machines[node].down_until else @cluster.now, @cluster.now + length)
  @machines[node].down_until = until
  @machines[node].crashes += 1
  @machines[node].clock.drop_alarms()
  @book(until - @cluster.now, :restart(node, @machines[node].crashes))
  @note(node, :crashed)
}

fn Simulation.restart(edit self, node: NodeId, scenario: Scenario) {
  @machines[node].down_until = none
  @prompt(node, :restart)
  for number in replace(edit @machines[node].backlog, []) { @play(number, scenario) }
}

fn Simulation.prompt(edit self, node: NodeId, take prompt: Prompt) {
  effects = @cluster.prompt(node, prompt, @reading(node))
  match prompt {
    :begin(change, _) => @note(node, :begun(change.id))
    :price(id, _) => @note(node, :asked(id))
    :restart => @note(node, :restarted)
    // What it was waiting for has already come.
    :timer(_) | :clock_set(_) if effects.is_empty() => return
    :timer(timer) => @note(node, :woke(timer))
    :clock_set(timer) => @note(node, :clock_set(timer))
  }

  @follow(node, effects)
}

fn Simulation.arrive(edit self, id: PacketId, is_repeat: Bool) {
  packet = @cluster.in_flight[id]
  if @is_down(packet.to) or @is_cut_off(packet) { return @lose(id, packet) }

  @note(packet.to, :received(packet.from, packet.message))
  effects = @cluster.deliver(id, @reading(packet.to))
  @follow(packet.to, effects)
  if packet.from != packet.to and not is_repeat and @happens(@network.repeat) {
    @transmit(id, is_repeat: true)
  } else {
    @cluster.discard(id)
  }
}

fn Simulation.follow(edit self, node: NodeId, take effects: Effects) {
  for notice in take effects.notices { @note(node, :told(notice)) }
  for (delay, timer) in take effects.timers {
    order = @next_order()
    @run_errand(node, @machines[node].clock.start_timer(timer, delay, order, @cluster.now))
  }

  for id in effects.sent {
    packet = @cluster.in_flight[id]
    if packet.to == node {
      @book(0, :arrive(id, false))
    } else if @is_cut_off(packet) or @happens(@network.loss) {
      @lose(id, packet)
    } else {
      @transmit(id, is_repeat: false)
    }
  }
}

fn Simulation.run_errand(edit self, node: NodeId, take errand: Errand) {
  match take errand {
    :fire(timer, time, order) => {
      task = Task.fire(node, @machines[node].crashes, timer)
      @agenda.push(Appointment { time, order, task }, is_sooner)
    }
    :set_clock(time) => if @settings.add((node, time)) {
      @book(time - @cluster.now, :set_clock(node))
    }
    :tell_node(timer) => @prompt(node, :clock_set(timer))
  }
}

fn Simulation.transmit(edit self, id: PacketId, is_repeat: Bool) {
  delay = @network.delay + @rng.between(0, @network.jitter)
  @book(delay, :arrive(id, is_repeat))
}

fn Simulation.lose(edit self, id: PacketId, packet: Packet) {
  @note(packet.to, :missed(packet.from, packet.message))
  @cluster.discard(id)
}

fn Simulation.is_down(self, node: NodeId) -> Bool { @machines[node].down_until is not none }

fn Simulation.is_cut_off(self, packet: Packet) -> Bool {
  packet.from != packet.to
    and [packet.from, packet.to].any(node => @cluster.now < @machines[node].isolated_until)
}

fn Simulation.happens(edit self, chance: Percent) -> Bool { @rng.below(100) < chance }

fn Simulation.reading(self, node: NodeId) -> Reading { @machines[node].clock.reading(@cluster.now) }

fn Simulation.note(edit self, node: NodeId, take what: Happening) {
  @entries.push(Entry { time: @cluster.now, node, reading: @reading(node), what })
}
