// Fires the timers that have fallen due, once in each period.
import error
import tasks
import ./engine
import ./state { Refusal }

// Runs until it's canceled. If a tick can't be saved, its timers stay pending for the next.
pub fn run(period: Duration) {
  var was_failing = false
  while tasks.sleep(period) is :woke {
    failure = tick()
    if tasks.is_canceled() { return }
    match (failure, was_failing) {
      (some(e), false) => Log.line("timers can't fire until a tick can be saved: {e}")
      (none, true) => Log.line("timers are firing again")
      else => {}
    }

    was_failing = failure is not none
  }
}

fn tick() -> error.Error? {
  // A tick goes by the time that the clock has just given, so it's neither early nor behind.
  claim before engine.tick(time) { last Clock.now returned now and time == now.ms() }
  claim engine.tick called

  engine.tick(Clock.now().ms()) catch e {
    return match e {
      Refusal(_) => none
      error.Error(failure) => some(failure)
    }
  }

  none
}
