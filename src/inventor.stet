// Makes up a busy scenario, as text, so that an interesting one can be kept and edited.
import cli
import random
import ./drift { allowed_drift }

pub type ShardCount = Int where it >= 2, "must be at least 2, for plans and for prices"

pub data Recipe {
  seed: Int = 1,           // the same seed gives the same scenario
  shards: ShardCount = 4,  // how many nodes there are
  events: Size = 30,       // how many changes, calls and faults follow the launch
  bad_clocks: Bool,        // let clocks jump out of their bounds
  schedules: Bool,         // add scheduled changes and withdrawals, with calls around their starts
}

pub Recipe is cli.Cli

// An even shard holds plans and an odd one prices, with one for each letter, as in "plan0a".
const letters: List<Text> = ["a", "b"]

type Slot = (Int, Text)  // An item's shard and letter.

const most_writes = 4
const first_event_ms = 100
const events_per_schedule = 10

// What's meant to become of a scheduled change, though faults and clocks have the last word.
type Plot = withdrawn | withdrawn_late | close_race | starts_late

type Inventor { recipe: Recipe, rng: random.Rng, changes: Int = 0, calls: Int = 0 }

pub fn invent<E>(recipe: Recipe, emit: fn(Str) fails E) {
  var inventor = Inventor { recipe, rng: random.new(recipe.seed) }
  for shard in 0..recipe.shards {
    names = letters.map(letter => item_name(shard, letter))
    emit("shard s{shard} holds {kind(shard)}s {names.join(" ")}")
    emit("clock s{shard} {inventor.clock()}")
  }

  emit("network delay 1ms jitter 4ms loss 5 repeat 5")
  var everything = List<Text>()
  for shard in 0..recipe.shards {
    for letter in letters { everything.push(inventor.write(shard, letter)) }
  }

  emit("at 0ms change launch via s0: {everything.join("; ")}")

  var time = first_event_ms
  for _ in 0..recipe.events {
    time += inventor.rng.below(20)
    emit("at {time}ms {inventor.event(time)}")
  }

  if not recipe.schedules { return }
  for number in 0..Plot.all.size + recipe.events / events_per_schedule {
    from = inventor.rng.between(first_event_ms, time)
    for line in inventor.schedule(Plot.all[number % Plot.all.size], from) { emit(line) }
  }
}

fn holds_plan(shard: Int) -> Bool { shard % 2 == 0 }

fn kind(shard: Int) -> Str {
  if holds_plan(shard) { "plan" } else { "price" }
}

fn item_name(shard: Int, letter: Str) -> Text { "{kind(shard)}{shard}{letter}" }

fn Inventor.clock(edit self) -> Text {
  doubt = @rng.between(500, 8000)
  offset = @rng.between(-doubt, doubt)
  "doubt {doubt}us offset {offset}us drift {@rng.between(-allowed_drift, allowed_drift)}"
}

fn Inventor.event(edit self, time: Int) -> Text {
  node = @any_node()
  match @rng.below(100) {
    0..=5 => "crash {node} for {@rng.between(1, 150)}ms"
    6..=8 => "isolate {node} for {@rng.between(1, 150)}ms"
    9..=16 if @recipe.bad_clocks => "jump {node} by {@rng.between(-200, 200)}ms"
    17..=31 if @calls > 0 => "reprice call{@rng.between(1, @calls)} via {node}"
    32..=64 => @change(node)
    else => @call(node, @any_plan(), time - @rng.below(10))
  }
}

fn Inventor.change(edit self, via: Str) -> Text {
  @changes += 1
  "change change{@changes} via {via}: {@writes([])}"
}

// The lines for one scheduled change, its withdrawals and the calls around its start.
fn Inventor.schedule(edit self, plot: Plot, from: Int) -> List<Text> {
  @changes += 1
  name = "change{@changes}"
  plan = @any_plan()
  begun = match plot {
    :withdrawn => @rng.between(10, 20)  // Before any fault can hold up its withdrawal.
    :withdrawn_late | :close_race => from - @rng.between(20, first_event_ms)
    :starts_late => from - @rng.below(5)
  }

  var lines: List<Text> = [
    "at {begun}ms change {name} via {@any_node()} from {from}ms: {@writes([plan])}",
  ]

  withdrawn_at: List<Int> = match plot {
    :withdrawn => [begun + @rng.between(-10, 20)]
    :withdrawn_late => [from + @rng.between(1, 50)]
    :close_race => [from - @rng.below(20), from - @rng.below(20)]
    :starts_late => []
  }

  for index, time in withdrawn_at {
    lines.push("at {time}ms withdraw {name} as undo{@changes}-{index + 1} via {@any_node()}")
  }

  for time in [from - 1, from, from + @rng.between(1, 20)] {
    lines.push("at {time}ms {@call(@any_node(), plan, time)}")
  }

  lines
}

fn Inventor.writes(edit self, including: [Slot]) -> Text {
  var items = Set.of(including)
  for _ in 0..@rng.between(1, most_writes) { items.add((@any_shard(), @any_letter())) }
  items.map(((shard, letter)) => @write(shard, letter)).join("; ")
}

fn Inventor.write(edit self, shard: Int, letter: Str) -> Text {
  name = item_name(shard, letter)
  if not holds_plan(shard) { return "{name} rate {@rng.between(1, 60)}.{@rng.below(10)}" }

  price = item_name(2 * @rng.below(@recipe.shards / 2) + 1, @any_letter())
  "{name} price {price} free {15 * @rng.below(3)} step {[1, 6, 60][@rng.below(3)]}"
}

fn Inventor.call(edit self, via: Str, plan: Slot, started: Int) -> Text {
  @calls += 1
  name = item_name(plan.0, plan.1)
  "call call{@calls} via {via}: plan {name} seconds {@rng.between(1, 600)} started {started}ms"
}

fn Inventor.any_plan(edit self) -> Slot {
  (2 * @rng.below(@recipe.shards.ceil_div(2)), @any_letter())
}

fn Inventor.any_shard(edit self) -> Int { @rng.below(@recipe.shards) }
fn Inventor.any_node(edit self) -> Text { "s{@any_shard()}" }
fn Inventor.any_letter(edit self) -> Text { letters[@rng.below(letters.size)] }
