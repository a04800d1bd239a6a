// Says which connection is each client's newest. Only that one is served, so that two connections
// don't both act on a batch, and a client that reconnects needn't wait for a dead one to time out.
import error
import ./engine
import ./protocol { Goodbye }

pub shared port Sessions = Counts { begin, is_replaced }

pub data Session { owner: Text, number: Int, max_timers: Size }

// How many times each client has signed in since the server started.
pub type Counts { sign_ins: Map<Text, Int> = Map() }

pub fn new() -> Counts { Counts {} }

// Returns the new session's number.
pub fn Counts.begin(edit self, owner: Str) -> Int {
  number = (@sign_ins.get(owner) else 0) + 1
  @sign_ins[owner] = number
  engine.news_for(owner).wake_all()  // so that an older connection notices
  number
}

pub fn Counts.is_replaced(self, session: Session) -> Bool {
  @sign_ins.get(session.owner) != session.number
}

// A session can only be replaced while its connection waits. So this has to come between any wait
// and the next thing that's run or sent for the client. Those waits are for a request, for a write,
// for changes to be saved, and for a look-up.
pub fn check_not_replaced(session: Session) {
  if Sessions.is_replaced(session) { fail Goodbye.replaced }
}

// Waits for one of the engine's look-ups, and returns none if it fails. The session is checked
// either way, since being replaced may be what ended the wait.
pub fn Session.look_up<R: Owned>(self, ask: fn() -> R fails error.Error) -> R? {
  answer = some(ask()) catch _ { none }
  check_not_replaced(self)
  answer
}
