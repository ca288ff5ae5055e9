// Returns how long each LIST took, and whether it got a board. They all arrive at once.
fn lists_at_once(count: Int, time_to_draw: Duration) -> List<(Duration, Bool)> {
  began = Clock.monotonic()
  tasks.map_index(count, _ => {
    has_board = tasks.uncanceled(4s, () => {
      _ = in_turn(() => {
        _ = tasks.uncanceled(forever, () => tasks.sleep(time_to_draw))
        Board { as_of: Moment.epoch(), entries: [] }
      })

      true
    }) catch Refusal(refusal) {
      expect refusal == :busy
      false
    }

    (Clock.monotonic() - began, has_board)
  })
}

test "a LIST is refused at once if 256 are already there" {
  outcomes = lists_at_once(300, 10ms)
  expect outcomes.count(((_, has_board)) => has_board) == 256
  expect outcomes.count(((took, has_board)) => not has_board and took < 10ms) == 44
}

test "boards are drawn two at a time, and a LIST that gets no turn by its deadline is refused" {
  outcomes = lists_at_once(5, 5s)
  expect outcomes.count(((_, has_board)) => has_board) == 2
  expect outcomes.count(((took, has_board)) => not has_board and 4s <= took < 5s) == 3
}
