// The state that all connections share. A panic here would end the whole server.
must only panic explicitly

import ./fragments { Budget }
import ./schedule { Schedule }

pub shared port Station = State { announce }

pub type State { pub readonly schedule: Schedule = schedule.new() }

pub fn new() -> State { State {} }

pub fn State.announce(edit self, budget: Budget, lasts: Duration) -> Int? {
  @schedule.announce(budget, lasts, Clock.monotonic())
}
