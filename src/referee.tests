import ../share/setup { Setup }
import ./game { Seat }

// The job that pops a round can run late, and no scene can send a move in just that gap.
test "a move is refused from the instant of the deadline, even if the round hasn't popped" {
  deadline = Moment.epoch() + 1m
  game = Game {
    setup: Setup { title: "Friday fizz", rounds: 3, pace: :brisk },
    host_id: "ann",
    opened: Moment.epoch(),
    seats: [Seat { player_id: "ann", name: "Ann" }, Seat { player_id: "bo", name: "Bo" }],
    is_started: true,
    deadline,
  }

  move = Move { player_id: "bo", round: 1, timers: [], prediction: 0 }
  check_move(game, [], move, deadline - 1ms)
  expect check_move(game, [], move, deadline) fails e and e.message == "Time ran out for round 1."
}
