import ./candy { Timer, Timers }

fn move(player_id: Str, round: Int, timers: Timers, prediction: Int = 0) -> Move {
  Move { player_id, round, timers, prediction }
}

test "each grain is added in the round that it's planted, and pops in the one it was timed for" {
  moves = [
    move("ann", 1, [:now, :next_round, :round_after]),
    move("bo", 1, [:round_after, :round_after]),
    move("ann", 2, [:next_round]),
    move("bo", 2, [:now]),
  ]
  tallies = [1, 2, 3, 4].map(round => tally(moves, round))
  expect tallies.map(it => it.added) == [5, 2, 0, 0]
  expect tallies.map(it => it.popped) == [1, 2, 4, 0]
  expect [0, 1, 2, 3].map(count => fizzing(tallies[..count])) == [0, 4, 4, 0]
  expect candy.grains_left(moves, "ann") == 8 and candy.grains_left(moves, "cy") == 12
}

// Returns who scores, when Ann, Bo and Cy predict these in that order, and four grains pop.
fn scorers(predictions: [Int]) -> List<Str> {
  names: [Str] = ["ann", "bo", "cy"]
  guesses =
    List.filled_by(predictions.size, i => Guess { player_id: names[i], prediction: predictions[i] })
  round = Tally { added: 9, popped: 4, guesses }
  names.filter(name => round.gives_point_to(name))
}

test "the closest prediction scores, even if it's far off" {
  expect scorers([3, 4, 5]) == ["bo"]
  expect scorers([0, 9, 20]) == ["ann"]
}

test "everyone who ties scores, from either side" {
  expect scorers([3, 5, 6]) == ["ann", "bo"]
  expect scorers([7, 7, 7]) == ["ann", "bo", "cy"]
}

test "someone who made no prediction doesn't score" {
  expect scorers([30]) == ["ann"]
  expect scorers([]).is_empty()
}
