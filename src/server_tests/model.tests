// Compares each client with a plain model of its own, which is told only of that client's requests
// and of the time. So if any reply or batch depended on another client's timers, it would differ
// from the model's.
import server/scenarios { move_clock, wait }
import ./helpers/scene {
  Outage, now, receive, reconnect, restart, send, send_until, sign_in, with_server,
}

with scenarios

type Who = ann | bob
type Label = a | b | c
type HoursAhead = Int where 0 <= it <= 1
type BatchNumber = Int where 1 <= it <= 3
type Few = Int where 1 <= it <= 3

type Action =
  | set(Who, Label, HoursAhead)
  | repeat(Who, Label, HoursAhead, interval_hours: Few, times: Few?)  // With no times, for ever.
  | move(Who, Label, HoursAhead)
  | cancel(Who, Label)
  | acknowledge(Who, BatchNumber)
  | reconnect(Who)
  | pass_an_hour
  | restart(Outage)

type Actions = List<Action> where it.size <= 20

const model_quota = 2
const hour_ms = 3_600_000

// So many occurrences outlast any list of actions, and so can stand for `forever`.
const endless = 100

// An alarm lists each of its occurrences: those that no batch has counted, and those in its batch.
data Alarm {
  id: Text,
  payload: Text,
  uncounted: List<Int>,
  interval: Int? = none,
  is_forever: Bool = false,
  counted: List<Int> = [],
  batch: Int? = none,
}

// Its request and its line in a list differ only in their verbs.
fn Alarm.line(self, verb: Str, repeating_verb: Str) -> Text {
  interval = @interval else return "{verb} {@id} {@uncounted[0]} {@payload}\n"
  left = if @is_forever { "forever" } else { "{@uncounted.size}" }
  "{repeating_verb} {@id} {@uncounted[0]} {interval} {left} {@payload}\n"
}

fn Alarm.batch_line(self) -> Text {
  if @interval is none { return "FIRED {@id} {@counted[0]} {@payload}\n" }
  "DUE {@id} {@counted[0]} {@counted.size} {@payload}\n"
}

// The alarms are in the order in which they were set. Each method returns what the client is sent.
type Model { alarms: List<Alarm> = [], batch_count: Int = 0 }

fn Model.set(edit self, alarm: Alarm) -> Text {
  if @alarms.any(other => other.id == alarm.id) { return "ERR exists\n" }
  if @alarms.size == model_quota { return "ERR quota\n" }
  @alarms.push(alarm)
  "OK\n"
}

fn Model.forget_finished(edit self) {
  @alarms.retain(alarm => alarm.batch is not none or not alarm.uncounted.is_empty())
}

fn Model.move(edit self, id: Str, deadline: Int) -> Text {
  edit alarm = @alarms.first_where(alarm => alarm.id == id) else return "ERR unknown\n"
  if alarm.uncounted.is_empty() { return "ERR fired\n" }
  left = if alarm.is_forever { endless } else { alarm.uncounted.size }
  alarm.uncounted = List.filled_by(left, i => deadline + i * (alarm.interval else 0))
  "OK\n"
}

fn Model.cancel(edit self, id: Str) -> Text {
  index = @alarms.find_where(alarm => alarm.id == id) else return "ERR unknown\n"
  if @alarms[index].uncounted.is_empty() { return "ERR fired\n" }
  @alarms[index].uncounted.clear()
  @forget_finished()
  "OK\n"
}

fn Model.acknowledge(edit self, number: Int) -> Text {
  if number > @batch_count { return "ERR unknown\n" }
  for edit alarm in @alarms {
    if alarm.batch == number { alarm.batch = none }
  }

  @forget_finished()
  "OK\n"
}

fn Model.list(self) -> Text {
  pending = @alarms.filter(alarm => not alarm.uncounted.is_empty()).sorted_by(alarm => alarm.id[..])
  pending.map(alarm => alarm.line("PENDING", "REPEATING")).join("") + "OK\n"
}

fn Model.batch(self, number: Int) -> Text {
  fired = @alarms.filter(alarm => alarm.batch == number).sorted_by(alarm => alarm.counted[0])
  if fired.is_empty() { return "" }
  "BATCH {number} {fired.size}\n" + fired.map(alarm => alarm.batch_line()).join("")
}

fn Model.sign_in(self) -> Text {
  "OK\n" + List.filled_by(@batch_count, i => @batch(i + 1)).join("")
}

fn Model.tick(edit self, time: Int) -> Text {
  number = @batch_count + 1
  for edit alarm in @alarms {
    if alarm.batch is none and alarm.uncounted[0] <= time {
      alarm.counted = alarm.uncounted.filter(at => at <= time)
      alarm.uncounted.retain(at => at > time)
      alarm.batch = number
      @batch_count = number
    }
  }

  @batch(number)
}

// Runs the actions on the server and on the models, and compares all that both clients are sent.
fn compare_with_models(actions: [Action]) {
  with_server(max_timers: "2", () => {
    for who in Who.all { sign_in(who.name) }
    var models = [Model {}, Model {}], hour_began = now()
    for index, action in actions {
      // This is far from any time at which a request is made.
      half_past = hour_began + hour_ms / 2
      payload = "step {index}"
      match action {
        :set(who, label, hours) => {
          alarm = Alarm { id: label.name, payload, uncounted: [half_past + hours * hour_ms] }
          expect send(who.name, alarm.line("SET", "REPEAT")) == models[Int(who)].set(alarm)
        }
        :repeat(who, label, hours, interval_hours, times) => {
          interval = interval_hours * hour_ms
          uncounted =
            List.filled_by(times else endless, i => half_past + hours * hour_ms + i * interval)
          alarm = Alarm { id: label.name, payload, uncounted, interval, is_forever: times is none }
          expect send(who.name, alarm.line("SET", "REPEAT")) == models[Int(who)].set(alarm)
        }
        :move(who, label, hours) => {
          deadline = half_past + hours * hour_ms
          expect send(who.name, "MOVE {label.name} {deadline}\n")
            == models[Int(who)].move(label.name, deadline)
        }
        :cancel(who, label) =>
          expect send(who.name, "CANCEL {label.name}\n") == models[Int(who)].cancel(label.name)
        :acknowledge(who, number) => {
          // A timer that was waiting may be due at once.
          reply = models[Int(who)].acknowledge(number)
          expect send_until(who.name, "ACK {number}\n", now() + 2_000)
            == reply + models[Int(who)].tick(hour_began)
        }
        :reconnect(who) => expect reconnect(who.name) == models[Int(who)].sign_in()
        :pass_an_hour => {
          move_clock(1h)
          hour_began += hour_ms
          wait(2s)
          for who in Who.all {
            expect receive(who.name) == models[Int(who)].tick(hour_began)
          }
        }
        :restart(outage) => {
          restart(outage)
          for who in Who.all { expect reconnect(who.name) == models[Int(who)].sign_in() }
        }
      }

      for who in Who.all { expect send(who.name, "LIST\n") == models[Int(who)].list() }
    }
  })
}

test "each client is sent just what its own requests call for" (actions: Actions) {
  // Both begin with a batch, and with ids in common, so that later actions have more to act on.
  opening: List<Action> = [:set(:ann, :a, 0), :set(:bob, :a, 0), :set(:bob, :b, 1), :pass_an_hour]
  compare_with_models(opening + actions)
}

test "each client is sent just what its own repeating timers call for" (actions: Actions) {
  // Both begin with a timer that's waiting, and has missed an occurrence.
  opening: List<Action> = [
    :repeat(:ann, :a, 0, 1, none),
    :repeat(:bob, :a, 0, 1, 3),
    :pass_an_hour,
    :pass_an_hour,
  ]
  compare_with_models(opening + actions)
}
