import sim
import tasks
import server/state_machine { InRows }

const quota = 10

fn ann(id: Str) -> Key { Key { owner: "ann", id } }

// Returns an owner's batches, as in "1: a b; 2: c".
fn State.batches(self, owner: Str) -> Text {
  @batches_after(owner, 0, 1_000)
    .map(batch => "{batch.number}: {batch.timers.value.map(timer => timer.key.id).join(" ")}")
    .join("; ")
}

// Returns the State that a restart would load from a snapshot.
fn State.reloaded(self) -> State {
  var loaded = State()
  @each_row(row => loaded.restore(row))
  loaded
}

test "a tick makes one batch for each owner that has timers due" {
  var state = State()
  state.set(ann("c"), 20, "", quota)
  state.set(Key { owner: "bob", id: "x" }, 15, "", quota)
  state.set(ann("b"), 10, "", quota)
  state.set(ann("a"), 20, "", quota)
  state.set(ann("d"), 21, "", quota)

  expect state.tick(9).is_empty()
  expect state.tick(20) == ["ann", "bob"]
  expect state.tick(21) == ["ann"]
  expect state.batches("ann") == "1: b c a; 2: d" and state.batches("bob") == "1: x"
}

test "an id stays in use until its batch is acknowledged" {
  var state = State()
  state.set(ann("a"), 10, "", quota)
  expect state.acknowledge("ann", 1) fails :unknown
  _ = state.tick(10)
  expect state.set(ann("a"), 10, "", quota) fails :exists
  expect state.acknowledge("bob", 1) fails :unknown

  state.acknowledge("ann", 1)
  state.set(ann("a"), 20, "", quota)
  state.acknowledge("ann", 1)
  expect state.set(ann("a"), 20, "", quota) fails :exists
}

test "a snapshot keeps the order of equal deadlines, and no batch number is used again" {
  var state = State()
  state.set(ann("z"), 10, "", quota)
  state.set(ann("y"), 10, "", quota)
  state.set(ann("x"), 20, "", quota)
  state.set(ann("c"), 30, "", quota)
  state.set(ann("b"), 30, "", quota)
  _ = state.tick(10)
  _ = state.tick(20)
  state.acknowledge("ann", 2)

  state = state.reloaded()
  state.set(ann("a"), 30, "", quota)
  _ = state.tick(30)
  expect state.batches("ann") == "1: z y; 3: c b a"
}

test "a snapshot that has a timer twice, or a batch below 1, isn't loaded" {
  tea = Timer { key: ann("tea"), deadline: 10, serial: 0, payload: Frozen.of("") }
  egg = Timer { ..tea, key: ann("egg") }
  row = each(Row.pending(tea), Row.fired(1, tea), Row.fired(0, egg))
  sim.allow_panics(1)
  expect tasks.isolated(() => reload([:pending(tea), row])) fails tasks.StopReport { .. }
}

// ## A plain model, written from the spec

type Who = ann | bob
type Label = a | b | c | d
type Instant = Int where 0 <= it <= 4
type BatchNumber = Int where 0 <= it <= 4

type Step =
  | set(Who, Label, Instant)
  | cancel(Who, Label)
  | tick(Instant)  // The times come in any order, as they do when the clock is set back.
  | acknowledge(Who, BatchNumber)
  | restart

const model_quota = 3

data Alarm { who: Who, label: Label, at: Int, note: Text, batch: Int? = none }

// The alarms are in the order in which they were set, and stay until they're acknowledged.
type Model { alarms: List<Alarm> = [], batch_counts: Map<Who, Int> = Map() }

fn Model.find(self, who: Who, label: Label) -> Int? {
  @alarms.find_where(alarm => alarm.who == who and alarm.label == label)
}

fn Model.run(edit self, step: Step, note: Str) -> Refusal? {
  match step {
    :set(who, label, at) => {
      if @find(who, label) is not none { return :exists }
      if @alarms.count(alarm => alarm.who == who) == model_quota { return :quota }
      @alarms.push(Alarm { who, label, at, note })
    }
    :cancel(who, label) => {
      index = @find(who, label) else return :unknown
      if @alarms[index].batch is not none { return :fired }
      _ = @alarms.remove(index)
    }
    :tick(now) => for who in Who.all {
      number = (@batch_counts.get(who) else 0) + 1
      for edit alarm in @alarms {
        if alarm.who == who and alarm.batch is none and alarm.at <= now {
          alarm.batch = number
          @batch_counts[who] = number
        }
      }
    }
    :acknowledge(who, number) => {
      if number == 0 or number > (@batch_counts.get(who) else 0) { return :unknown }
      @alarms.retain(alarm => alarm.who != who or alarm.batch != number)
    }
    :restart => {}
  }

  none
}

// What a client would be shown: its pending timers by id, and then its batches.
fn Model.view(self, who: Who) -> List<Text> {
  own = @alarms.filter(alarm => alarm.who == who)
  pending = own.filter(alarm => alarm.batch is none).sorted_by(alarm => Int(alarm.label))
  fired =
    own.filter(alarm => alarm.batch is not none).sorted_by(alarm => (alarm.batch else 0, alarm.at))
  (pending + fired).map(alarm => "{alarm.batch else 0} {alarm.label.name} {alarm.at} {alarm.note}")
}

fn State.run(edit self, step: Step, note: Str) -> Refusal? {
  match step {
    :set(who, label, at) => @set(
      Key { owner: who.name, id: label.name },
      at,
      note,
      model_quota,
    ) catch e {
      return e
    }
    :cancel(who, label) => @cancel(Key { owner: who.name, id: label.name }) catch e { return e }
    :tick(now) => _ = @tick(now)
    :acknowledge(who, number) => @acknowledge(who.name, number) catch e { return e }
    :restart => self = @reloaded()
  }

  none
}

fn shown(batch: Int, timer: Timer) -> Text {
  "{batch} {timer.key.id} {timer.deadline} {timer.payload}"
}

fn State.view(self, who: Who) -> List<Text> {
  var lines = @schedule.page(who.name, "", 1_000).map(timer => shown(0, timer))
  for batch in @batches_after(who.name, 0, 1_000) {
    for timer in batch.timers.value { lines.push(shown(batch.number, timer)) }
  }

  lines
}

test "the State agrees with a plain list of alarms" (steps: List<Step>) {
  var state = State(), model = Model {}
  for index, step in steps {
    expect state.run(step, "step {index}") == model.run(step, "step {index}")
    for who in Who.all { expect state.view(who) == model.view(who) }
    for alarm in model.alarms {
      if alarm.batch is none {
        expect state.schedule.first_deadline() is some(first) and first <= alarm.at
      }
    }
  }
}
