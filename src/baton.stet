// Lets cores take turns with a value, so that each can keep a job's bytes in its own cache from
// start to finish, and share only the steps that have to be taken in order.
import tasks

// `turn` counts how often the value has been put back.
pub port type Baton<S: Owned> { value: S?, turn: Int = 0, put_back: tasks.Notify }

pub fn Baton.new<S: Owned>(take value: S) -> Baton<S> {
  Baton { value, put_back: tasks.Notify.new() }
}

internal fn Baton.signal(self) -> tasks.Notify { @put_back }

internal fn Baton.pick_up(edit self, turn: Int?) -> (Int, S)? {
  if turn is some(wanted) and wanted != @turn { return none }
  (@turn, try @value.take())
}

internal fn Baton.put_down(edit self, take value: S) {
  @value = value
  @turn += 1
  @put_back.wake_all()
}

// Takes the value for good, once the cores have finished with it.
pub fn Baton.finish(edit self) -> S { @value.take() else panic("a core still has the baton") }

// Waits for this turn, or with none for the next that's free, and passes `f` the value and the
// turn. Returns none if the task is canceled first, as when another core has failed.
pub inline fn in_turn<S: Owned, R: Any, E>(
  baton: port Baton<S>,
  turn: Int?,
  f: fn(edit S, Int) -> R fails E,
) -> R? fails E {
  :ok(held) = baton.signal().wait_for_item(() => baton.pick_up(turn)) else return none
  var (number, value) = held
  result = f(edit value, number)
  baton.put_down(value)
  result
}
