// Reads a scenario. README.md describes its lines.
import ./bill { Call }
import ./change { Change, ChangeId, Kind, Limit, Target, Writes }
import ./drift { max_drift }
import ./fields { Fields, refuse, signed_time, unsigned_time }
import ./scenario { Event, NamedChange, Pricing, Scenario, ShardSetup, max_percent }
import ./tariff { Definition, FineCents, Item, NodeId, Plan, Rate, max_rate, max_seconds }
import ./timing { Micros }

pub data BadLine { number: Int, message: Text }

type ItemKind = plan | price

type Parser {
  scenario: Scenario = Scenario {},
  shards: Map<Text, NodeId> = Map(),
  items: Map<Text, (ItemKind, Item)> = Map(),
  change_ids: Map<Text, ChangeId> = Map(),
  calls: Map<Text, Call> = Map(),
  total_jumps: Micros = 0,
}

pub fn parse(text: Str) -> Scenario {
  var parser = Parser {}
  for index, line in text.trim_prefix("\u{feff}").lines() {
    (uncommented, _) = line.cut('#')
    parser.read_line(uncommented) catch mistake {
      fail BadLine { number: index + 1, message: mistake.message }
    }
  }

  parser.scenario
}

fn Parser.read_line(edit self, line: Str) {
  spaced = line.replace(":", " : ").replace(";", " ; ")
  words = spaced.words().list()
  match words {
    [] => {}
    ["shard", name, "holds", "plans", ..] => @add_shard(name, :plan, words[4..])
    ["shard", name, "holds", "prices", ..] => @add_shard(name, :price, words[4..])
    ["clock", name, ..] => @set_clock(@shard(name), words[2..])
    ["network", ..] => @set_network(words[1..])
    ["at", when, _, ..] => {
      time = unsigned_time(when)
      event = @event(time, words[2..])
      @scenario.events.push((time, event))
    }
    [keyword, ..] => refuse("expected {line_form(keyword)}")
  }
}

table line_form(keyword: Str) -> Str {
  "shard" => "shard NAME holds plans|prices NAME..."
  "clock" => "clock SHARD [doubt TIME] [offset TIME] [drift PPM]"
  "at"    => "at TIME EVENT"
  else    => "a line that starts with shard, clock, network or at"
}

fn Parser.add_shard(edit self, name: Str, kind: ItemKind, item_names: [Str]) {
  if @shards.has(name) { refuse("there's already a shard '{name}'") }
  shard = @scenario.shards.size
  @shards[name] = shard
  @scenario.shards.push(ShardSetup { name: fields.name(name) })
  for word in item_names {
    if @items.has(word) { refuse("there's already a plan or a price '{word}'") }
    @items[word] = (kind, Item { shard, name: fields.name(word) })
  }
}

fn Parser.set_clock(edit self, shard: NodeId, words: [Str]) {
  given = Fields(words, ["doubt", "offset", "drift"])
  edit clock = @scenario.shards[shard].clock
  clock.doubt = given.unsigned_time("doubt") else clock.doubt
  clock.offset = given.signed_time("offset") else clock.offset
  clock.drift = given.number("drift", -max_drift, max_drift) else clock.drift
}

fn Parser.set_network(edit self, words: [Str]) {
  given = Fields(words, ["delay", "jitter", "loss", "repeat"])
  edit network = @scenario.network
  network.delay = given.unsigned_time("delay") else network.delay
  network.jitter = given.unsigned_time("jitter") else network.jitter
  network.loss = given.number("loss", 0, max_percent) else network.loss
  network.repeat = given.number("repeat", 0, max_percent) else network.repeat
}

fn Parser.event(edit self, time: Micros, words: [Str]) -> Event {
  match words {
    ["change", name, "via", via, ..] if words[4..].find(":") is some(count) => {
      (kind, limit) = change_terms(name, time, words[4..4 + count])
      @add_change(name, @shard(via), kind, limit, words[5 + count..])
    }
    ["withdraw", target, "as", name, "via", via] => @add_withdrawal(name, @shard(via), target, none)
    ["withdraw", target, "as", name, "via", via, "within", length] =>
      @add_withdrawal(name, @shard(via), target, time_limit(length))
    ["call", name, "via", via, ":", ..] => {
      @add_call(name, time, words[5..])
      @add_pricing(name, time, @shard(via))
    }
    ["reprice", name, "via", via] => @add_pricing(name, time, @shard(via))
    ["crash", name, "for", length] => :crash(@shard(name), unsigned_time(length))
    ["isolate", name, "for", length] => :isolate(@shard(name), unsigned_time(length))
    ["jump", name, "by", amount] => @add_jump(@shard(name), signed_time(amount))
    else => refuse("expected at TIME {event_form(words[0])}")
  }
}

// Reads what comes between a change's shard and its colon.
fn change_terms(name: Str, time: Micros, words: [Str]) -> (Kind, Limit?) {
  match words {
    [] => (:ordinary, none)
    ["within", length] => (:ordinary, time_limit(length))
    ["from", when] => (scheduled(name, time, when), none)
    ["from", when, "within", length] => (scheduled(name, time, when), time_limit(length))
    else => refuse("expected at TIME {event_form("change")}")
  }
}

fn scheduled(name: Str, time: Micros, when: Str) -> Kind {
  from = unsigned_time(when)
  if from < time {
    refuse("'{name}' can't be scheduled for before its line's time")
  }

  :scheduled(from)
}

fn time_limit(word: Str) -> Limit {
  Limit.of(unsigned_time(word)) else refuse("'{word}' is too short: a limit can't be zero")
}

table event_form(keyword: Str) -> Str {
  "change"   => "change NAME via SHARD [from TIME] [within TIME]: WRITE; WRITE..."
  "withdraw" => "withdraw CHANGE as NAME via SHARD [within TIME]"
  "call"     => "call NAME via SHARD: plan PLAN seconds N [started TIME]"
  "reprice"  => "reprice CALL via SHARD"
  "crash"    => "crash SHARD for TIME"
  "isolate"  => "isolate SHARD for TIME"
  "jump"     => "jump SHARD by TIME"
  else       => "and then change, withdraw, call, reprice, crash, isolate or jump"
}

fn Parser.add_change(
  edit self,
  name: Str,
  coordinator: NodeId,
  kind: Kind,
  limit: Limit?,
  words: [Str],
) -> Event {
  id = @new_change_id(name, coordinator)
  var writes = Map<NodeId, Writes>()
  for write in words.split_where(word => word == ";") {
    [target, ..] = write else refuse("expected a plan or a price to change")
    (item_kind, item) = @items.get(target) else refuse("no shard holds '{target}'")
    edit on_shard = writes.get_or_insert(item.shard, Map())
    if on_shard.has(target) { refuse("'{target}' is changed twice") }
    on_shard[target] = @definition(item_kind, write[1..])
  }

  @scenario.changes.push(NamedChange { name, change: Change { id, writes, kind, limit } })
  :change(id.number)
}

fn Parser.add_withdrawal(
  edit self,
  name: Str,
  coordinator: NodeId,
  target_name: Str,
  limit: Limit?,
) -> Event {
  target =
    @target(target_name) else refuse("no scheduled change '{target_name}' comes before this line")
  id = @new_change_id(name, coordinator)
  change = Change {
    ..@scenario.changes[target.change.number].change,
    id,
    kind: :withdrawal(target),
    limit,
  }

  @scenario.changes.push(NamedChange { name, change })
  :change(id.number)
}

fn Parser.target(self, name: Str) -> Target? {
  id = try @change_ids.get(name)
  Target { change: id, from: try @scenario.changes[id.number].change.kind.from() }
}

fn Parser.new_change_id(edit self, name: Str, coordinator: NodeId) -> ChangeId {
  if @change_ids.has(name) { refuse("there's already a change '{name}'") }
  id = ChangeId { number: @scenario.changes.size, coordinator }
  @change_ids[fields.name(name)] = id
  id
}

fn Parser.definition(self, kind: ItemKind, words: [Str]) -> Definition {
  match kind {
    :price => :price(rate(Fields(words, ["rate"]).word("rate")))
    :plan => {
      given = Fields(words, ["price", "free", "step"])
      var plan = Plan { price: @item(:price, given.word("price")) }
      plan.free = given.number("free", 0, max_seconds) else plan.free
      plan.step = given.number("step", 1, max_seconds) else plan.step
      :plan(plan)
    }
  }
}

fn rate(word: Str) -> Rate {
  if FineCents.read(word) is some(cents) and Rate.of(cents) is some(valid) { return valid }
  refuse("rate must be from 0 to {max_rate} cents, with at most three places")
}

fn Parser.add_call(edit self, name: Str, time: Micros, words: [Str]) {
  if @calls.has(name) { refuse("there's already a call '{name}'") }
  given = Fields(words, ["plan", "seconds", "started"])
  @calls[fields.name(name)] = Call {
    plan: @item(:plan, given.word("plan")),
    started: given.unsigned_time("started") else time,
    length: given.number("seconds", 0, max_seconds) else refuse("seconds is missing"),
  }
}

fn Parser.add_pricing(edit self, name: Str, time: Micros, via: NodeId) -> Event {
  call = @calls.get(name) else refuse("no call '{name}' comes before this line")
  if time < call.started { refuse("'{name}' can't be priced before it starts") }
  @scenario.pricings.push(Pricing { name, call, via })
  :price(@scenario.pricings.size - 1)
}

fn Parser.add_jump(edit self, shard: NodeId, amount: Micros) -> Event {
  @total_jumps += amount.abs()
  if @total_jumps > fields.longest_time { refuse("the jumps add up to more than 365 days") }
  :jump(shard, amount)
}

fn Parser.shard(self, name: Str) -> NodeId {
  @shards.get(name) else refuse("no shard '{name}' comes before this line")
}

fn Parser.item(self, wanted: ItemKind, name: Str) -> Item {
  if @items.get(name) is some((kind, item)) and kind == wanted { return item }
  refuse("no shard holds a {wanted.name} '{name}'")
}
