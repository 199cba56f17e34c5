// These tests break each rule in `State.rules` on purpose, which the commands never do.
import ./desk { planned_desk }

fn is_allowed(before: Board, after: Board) -> Bool {
  var tx = saved_state.fake_tx("", Moment.epoch())
  saved_state.run_rules(State { board: before }, State { board: after }, edit tx)
  tx.broken_rule is none
}

fn board_with_ann(vans: [Str], lines: [Str] = []) -> Board {
  var desk = planned_desk(vans, ["f1 09:00 ann"])
  desk.send_all(lines)
  desk.board
}

test "a boarding can't be undone" {
  waiting = board_with_ann(["red 4 9 0 60"])
  boarded = board_with_ann(["red 4 9 0 60"], ["BOARD ann red/1"])
  expect is_allowed(waiting, boarded) and is_allowed(boarded, boarded)
  expect not is_allowed(boarded, waiting) and not is_allowed(boarded, Board())
}

test "a delegate can't change vans unmarked, or lose their run" {
  on_red = board_with_ann(["red 4 9 0 60"])
  expect not is_allowed(on_red, board_with_ann(["blue 4 9 0 60"]))
  expect not is_allowed(on_red, board_with_ann([]))
  expect is_allowed(board_with_ann([]), on_red)
}
