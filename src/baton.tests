import cores

type Numbers { next: Int, limit: Int }

locked port Source = Baton<Numbers>
locked port Results = Baton<List<Int>>

data Unlucky {}

// Each core takes a number, dawdles, and hands it in.
fn relay(limit: Int, unlucky: Int?) -> List<Int> {
  with Source = Baton(Numbers { next: 0, limit }), Results = Baton(List<Int>()) {
    cores.each(3, _ => {
      while in_turn(Source, none, take_number) is some((true, turn)) {
        _ = tasks.sleep(Duration.from_ms(turn * 7 % 5))
        if turn == unlucky { fail Unlucky {} }
        _ = in_turn(Results, turn, (edit results, _) => results.push(turn))
      }
    })

    Results.finish()
  }
}

fn take_number(edit numbers: Numbers, turn: Int) -> (Bool, Int) {
  expect turn == numbers.next
  numbers.next += 1
  (turn < numbers.limit, turn)
}

test "cores that finish in any order hand in their work in order" {
  simulate(() => { expect relay(12, none) == List.filled_by(12, turn => turn) })
}

test "when one core fails, the others stop waiting for its turn" {
  simulate(() => { expect relay(12, each(0, 5, 11)) fails Unlucky {} })
}
