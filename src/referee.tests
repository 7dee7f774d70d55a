import server/saved_state
import ./sample_games { after_rounds, playing }

// The job that pops a round can run late, and no scene can send a move in just that gap.
test "a move is refused from the instant of the deadline, even if the round hasn't popped" {
  deadline = Moment.epoch() + 1m
  game = Game { ..playing(["ann", "bo"]), deadline }
  move = Move { player_id: "bo", round: 1, timers: [], prediction: 0 }
  check_move(game, [], move, deadline - 1ms)
  expect check_move(game, [], move, deadline) fails e and e.message == "Time ran out for round 1."
}

// Bo has missed every round, and nobody is away, as in a game from before stand-ins. Round 3's time
// is up at the epoch, and Ann has moved in it.
fn third_round() -> State {
  moves = List.filled_by(3, i => Move { player_id: "ann", round: i + 1, timers: [], prediction: 0 })
  var db = State {}
  db.tongues.put("ABC234", Private<Tongue>("ABC234", moves))
  game = after_rounds(playing(["ann", "bo"], rounds: 6), moves, 2)
  db.games.put("ABC234", Game { ..game, locked_ids: ["ann"], deadline: Moment.epoch() })
  db
}

test "in a game from before stand-ins, a miss in the latest round is the first of two" {
  var db = third_round(), tx = saved_state.fake_tx("", Moment.epoch(), 0)
  call_time(edit db, edit tx, "ABC234")
  expect db.games.get("ABC234")?.away_ids == ["bo"]
}

test "a stand-in is too late from the instant of the deadline, and its player is still away" {
  time_left = each(0ms, 1ms)
  var db = third_round(), tx = saved_state.fake_tx("bo", Moment.epoch() - time_left, 0)
  game = db.games.get("ABC234") else panic("it was saved")
  step_away(edit db, edit tx, "ABC234", game.with_away("bo"))
  expect db.secret_moves("ABC234").any(it => it.by_stand_in) == (time_left > 0ms)
  expect db.games.get("ABC234")?.away_ids == ["bo"]
}
