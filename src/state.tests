import sim
import tasks
import server/state_machine { InRows }

const quota = 10

fn ann(id: Str) -> Key { Key { owner: "ann", id } }

// Returns an owner's batches, as in "1: a b; 2: c".
fn State.batches(self, owner: Str) -> Text {
  @batches_after(owner, 0, 1_000)
    .map(batch => "{batch.number}: {batch.lines.value.map(line => line.timer.key.id).join(" ")}")
    .join("; ")
}

// Returns the State that a restart would load from a snapshot.
fn State.reloaded(self) -> State {
  var loaded = State()
  @each_row(row => loaded.restore(row))
  loaded
}

test "a tick makes one batch for each owner that has timers due" {
  var state = State()
  state.set(ann("c"), 20, "", quota)
  state.set(Key { owner: "bob", id: "x" }, 15, "", quota)
  state.set(ann("b"), 10, "", quota)
  state.set(ann("a"), 20, "", quota)
  state.set(ann("d"), 21, "", quota)

  expect state.tick(9).is_empty()
  expect state.tick(20) == ["ann", "bob"]
  expect state.tick(21) == ["ann"]
  expect state.batches("ann") == "1: b c a; 2: d" and state.batches("bob") == "1: x"
}

test "an id stays in use until its batch is acknowledged" {
  var state = State()
  state.set(ann("a"), 10, "", quota)
  expect state.acknowledge("ann", 1) fails :unknown
  _ = state.tick(10)
  expect state.set(ann("a"), 10, "", quota) fails :exists
  expect state.acknowledge("bob", 1) fails :unknown

  state.acknowledge("ann", 1)
  state.set(ann("a"), 20, "", quota)
  state.acknowledge("ann", 1)
  expect state.set(ann("a"), 20, "", quota) fails :exists
}

test "a snapshot keeps the order of equal deadlines, and no batch number is used again" {
  var state = State()
  state.set(ann("z"), 10, "", quota)
  state.set(ann("y"), 10, "", quota)
  state.set(ann("x"), 20, "", quota)
  state.set(ann("c"), 30, "", quota)
  state.set(ann("b"), 30, "", quota)
  _ = state.tick(10)
  _ = state.tick(20)
  state.acknowledge("ann", 2)

  state = state.reloaded()
  state.set(ann("a"), 30, "", quota)
  _ = state.tick(30)
  expect state.batches("ann") == "1: z y; 3: c b a"
}

test "a snapshot that has a timer twice, or a batch below 1, isn't loaded" {
  tea = SavedTimer { key: ann("tea"), deadline: 10, serial: 0, payload: Frozen.of("") }
  egg = SavedTimer { ..tea, key: ann("egg") }
  row = each(Row.pending(tea), Row.fired(1, tea), Row.fired(0, egg))
  sim.allow_panics(1)
  expect tasks.isolated(() => reload([:pending(tea), row])) fails tasks.StopReport { .. }
}

test "a snapshot isn't loaded if a timer would wait for no batch, or for no occurrence" {
  repeat = Frozen.of(Repeat { interval: 10, times: :exactly(2) })
  job = SavedTimer { key: ann("job"), deadline: 10, serial: 0, payload: Frozen.of(""), repeat }
  row = each(
    Row.pending(SavedTimer { ..job, runs: 1 }),
    Row.waiting(1, job),
    Row.waiting(1, SavedTimer { ..job, runs: 2 }),
    Row.moved(1, job, 5),
    Row.moved(1, SavedTimer { ..job, runs: 2 }, 5),
  )
  sim.allow_panics(1)
  expect tasks.isolated(() => reload([row])) fails tasks.StopReport { .. }
}

test "only the occurrences that are left have to fit before the end of the year 9999" {
  end = 253_402_300_799_999
  var state = State()
  state.set(ann("job"), 0, "x", quota, Repeat { interval: 10, times: :exactly(5) })
  expect state.move(ann("job"), end - 39) fails :invalid
  _ = state.tick(20)
  if each(false, true) { state.acknowledge("ann", 1) }
  expect state.move(ann("job"), end - 9) fails :invalid
  expect state.view(:ann)[0] == "job 30 x, every 10, 2 times"

  state.move(ann("job"), end - 10)
  state.acknowledge("ann", 1)
  _ = state.tick(end)
  expect state.view(:ann) == ["2: job {end - 10} x, 2 runs"]
}

test "forever lasts to the end of the year 9999, wherever it's moved" {
  end = 253_402_300_799_999
  (deadline, runs) = each((0, end / 10 + 1), (end, 1))
  var state = State()
  state.set(ann("job"), 1_000, "x", quota, Repeat { interval: 10, times: :forever })
  state.move(ann("job"), deadline)
  _ = state.tick(end)
  expect state.view(:ann) == ["1: job {deadline} x, {runs} runs"]
}

// ## A plain model, written from the spec

type Who = ann | bob
type Label = a | b | c | d
type Instant = Int where 0 <= it <= 6
type Few = Int where 1 <= it <= 3
type BatchNumber = Int where 0 <= it <= 4

type Step =
  | set(Who, Label, Instant)
  | repeat(Who, Label, Instant, interval: Few, times: Few?)  // With no times, it's for ever.
  | move(Who, Label, Instant)
  | cancel(Who, Label)
  | tick(Instant)  // The times come in any order, as they do when the clock is set back.
  | acknowledge(Who, BatchNumber)
  | restart

const model_quota = 3

// So many occurrences go on past every Instant, and so can stand for `forever`.
const endless = 10

// An alarm lists each of its occurrences: those that no batch has counted, and those in its batch.
data Alarm {
  who: Who,
  label: Label,
  note: Text,
  uncounted: List<Int>,
  repeat: Repeat? = none,
  counted: List<Int> = [],
  batch: Int? = none,
}

fn Alarm.pending_line(self) -> Text {
  line = "{@label.name} {@uncounted[0]} {@note}"
  repeat = @repeat else return line
  left = if repeat.times is :forever { "for ever" } else { "{@uncounted.size} times" }
  "{line}, every {repeat.interval}, {left}"
}

fn Alarm.batch_line(self) -> Text {
  line = "{@batch else 0}: {@label.name} {@counted[0]} {@note}"
  if @repeat is none { line } else { "{line}, {@counted.size} runs" }
}

// The alarms are in the order in which they were set, and stay until nothing is left of them.
type Model { alarms: List<Alarm> = [], batch_counts: Map<Who, Int> = Map() }

fn Model.find(self, who: Who, label: Label) -> Int? {
  @alarms.find_where(alarm => alarm.who == who and alarm.label == label)
}

fn Model.add(edit self, alarm: Alarm) -> Refusal? {
  if @find(alarm.who, alarm.label) is not none { return :exists }
  if @alarms.count(other => other.who == alarm.who) == model_quota { return :quota }
  @alarms.push(alarm)
  none
}

fn repeat_of(interval: Few, times: Few?) -> Repeat {
  Repeat { interval, times: if times is some(count) { :exactly(count) } else { :forever } }
}

fn Model.run(edit self, step: Step, note: Str) -> Refusal? {
  match step {
    :set(who, label, at) => return @add(Alarm { who, label, note, uncounted: [at] })
    :repeat(who, label, at, interval, times) => {
      uncounted = List.filled_by(times else endless, i => at + i * interval)
      return @add(Alarm { who, label, note, uncounted, repeat: repeat_of(interval, times) })
    }
    :move(who, label, to) => {
      edit alarm = @alarms[@find(who, label) else return :unknown]
      if alarm.uncounted.is_empty() { return :fired }
      left = if alarm.repeat?.times == :forever { endless } else { alarm.uncounted.size }
      alarm.uncounted = List.filled_by(left, i => to + i * (alarm.repeat?.interval else 0))
    }
    :cancel(who, label) => {
      index = @find(who, label) else return :unknown
      if @alarms[index].uncounted.is_empty() { return :fired }
      @alarms[index].uncounted.clear()
    }
    :tick(now) => for who in Who.all {
      number = (@batch_counts.get(who) else 0) + 1
      for edit alarm in @alarms {
        if alarm.who == who and alarm.batch is none and alarm.uncounted[0] <= now {
          alarm.counted = alarm.uncounted.filter(at => at <= now)
          alarm.uncounted.retain(at => at > now)
          alarm.batch = number
          @batch_counts[who] = number
        }
      }
    }
    :acknowledge(who, number) => {
      if number == 0 or number > (@batch_counts.get(who) else 0) { return :unknown }
      for edit alarm in @alarms {
        if alarm.who == who and alarm.batch == number { alarm.batch = none }
      }
    }
    :restart => {}
  }

  @alarms.retain(alarm => alarm.batch is not none or not alarm.uncounted.is_empty())
  none
}

// What a client would be shown: its pending timers by id, and then its batches.
fn Model.view(self, who: Who) -> List<Text> {
  own = @alarms.filter(alarm => alarm.who == who)
  pending = own.filter(alarm => not alarm.uncounted.is_empty()).sorted_by(alarm => Int(alarm.label))
  fired = own
    .filter(alarm => alarm.batch is not none)
    .sorted_by(alarm => (alarm.batch else 0, alarm.counted[0]))
  pending.map(alarm => alarm.pending_line()) + fired.map(alarm => alarm.batch_line())
}

fn key_of(who: Who, label: Label) -> Key { Key { owner: who.name, id: label.name } }

fn State.run(edit self, step: Step, note: Str) -> Refusal? {
  {
    match step {
      :set(who, label, at) => @set(key_of(who, label), at, note, model_quota)
      :repeat(who, label, at, interval, times) =>
        @set(key_of(who, label), at, note, model_quota, repeat_of(interval, times))
      :move(who, label, to) => @move(key_of(who, label), to)
      :cancel(who, label) => @cancel(key_of(who, label))
      :tick(now) => _ = @tick(now)
      :acknowledge(who, number) => @acknowledge(who.name, number)
      :restart => self = @reloaded()
    }
  } catch e {
    return e
  }

  none
}

fn described(timer: Timer) -> Text { "{timer.key.id} {timer.deadline} {timer.payload}" }

fn pending_line(timer: Timer) -> Text {
  repeat = timer.repeat else return described(timer)
  left = if repeat.times is :exactly(count) { "{count} times" } else { "for ever" }
  "{described(timer)}, every {repeat.interval}, {left}"
}

fn State.view(self, who: Who) -> List<Text> {
  var lines = @schedule.page(who.name, "", 1_000).map(timer => pending_line(timer))
  for batch in @batches_after(who.name, 0, 1_000) {
    for line in batch.lines.value {
      text = "{batch.number}: {described(line.timer)}"
      lines.push(if line.timer.repeat is none { text } else { "{text}, {line.runs} runs" })
    }
  }

  lines
}

fn compare_with_model(steps: [Step]) {
  var state = State(), model = Model {}
  for index, step in steps {
    expect state.run(step, "step {index}") == model.run(step, "step {index}")
    for who in Who.all { expect state.view(who) == model.view(who) }
    expect state.schedule.repeating_count
      == model.alarms.count(alarm => alarm.repeat is not none and not alarm.uncounted.is_empty())
    for alarm in model.alarms {
      if alarm.batch is none {
        expect state.schedule.first_deadline() is some(first) and first <= alarm.uncounted[0]
      }
    }
  }
}

test "the State agrees with a plain list of alarms" (steps: List<Step>) {
  compare_with_model(steps)
}

// Generated steps seldom name the same timer for long enough to take it through several batches.
test "a repeating timer agrees with the model, whichever five steps follow" {
  choices: List<Step> = [
    :tick(1),
    :tick(4),
    :acknowledge(:ann, 1),
    :acknowledge(:ann, 2),
    :cancel(:ann, :b),
    :set(:ann, :b, 2),
    :restart,
  ]

  times = each(some(2), some(3), none)
  compare_after_any_five([:repeat(:ann, :b, 0, 2, times), :set(:ann, :a, 2)], choices)
}

test "a timer that's moved agrees with the model, whichever five steps follow" {
  choices: List<Step> = [
    :tick(1),
    :tick(4),
    :acknowledge(:ann, 1),
    :move(:ann, :b, 0),
    :move(:ann, :b, 4),
    :cancel(:ann, :b),
    :restart,
  ]

  first =
    each(Step.set(:ann, :b, 1), Step.repeat(:ann, :b, 0, 2, 3), Step.repeat(:ann, :b, 0, 2, none))
  compare_after_any_five([first, :set(:ann, :a, 4)], choices)
}

fn compare_after_any_five(opening: [Step], choices: [Step]) {
  for code in 0..choices.size.pow(5) {
    compare_with_model(
      opening + List.filled_by(5, i => choices[code / choices.size.pow(i) % choices.size])
    )
  }
}
