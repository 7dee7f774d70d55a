import server/scenarios
import ../share/scoring
import ./account { joined }
import ./lobby
import ./main { play }
import ./party { board_of, gathered, id_in_seat, lock, refusal, started, starting }
import ./sample_games { playing }

// Plays a whole game among robots, and returns it with all its moves.
fn robots_play(size: Int, rounds: Int, edit rng: Rng) -> (Game, List<Move>) {
  ids = List.filled_by(size, i => Text("{i}"))
  var game = playing(ids.map(id => id[..]), rounds), moves = List<Move>()
  for round in 1..=rounds {
    for id in ids {
      move = choose_move(game, id, moves.filter(it => it.player_id == id), edit rng)
      expect move.prediction <= game.most_that_could_pop()
      moves.push(move)
    }

    game.tallies.push(scoring.tally(moves, round))
  }

  (game, moves)
}

test "robots keep to the rules in a game of any size" (seed: u32) {
  var rng = random.new(seed)
  (size, rounds) = (rng.between(2, 8), rng.between(3, 12))
  (game, moves) = robots_play(size, rounds, edit rng)
  expect moves.all(
    move => move.is_spent_by(rounds) and candy.grains_left(moves, move.player_id) >= 0
  )
  expect scoring.fizzing(game.tallies) == 0
}

test "among four robots, a prediction is within two grains on average" {
  var rng = random.new(1), misses = List<Int>()
  for _ in 0..100 {
    for round in robots_play(4, 6, edit rng).0.tallies {
      misses.extend(round.guesses.map(guess => round.miss(guess)))
    }
  }

  expect misses.sum() <= 2 * misses.size
}

test "only the host adds robots, until the seats are full or the game starts" with scenarios {
  play(() => {
    (ann, bo) = (joined("ann"), joined("bo"))
    code = gathered([ann, bo])
    adding = Server.lobby.add_robot(code)
    expect refusal(bo, adding) == "Only the host can do that."
    bo.send(Server.lobby.leave(code))
    for _ in 0..7 { ann.send(adding) }
    expect refusal(ann, adding) == "All 8 seats are taken."

    ann.send(Server.lobby.remove(code, id_in_seat(ann, code, 1)))
    ann.send(starting(ann, code))
    expect refusal(ann, adding) == "This game has already started."
  })
}

test "robots lock in with the first person, and their grains are secret too" with scenarios {
  play(() => {
    (ann, bo) = (joined("ann"), joined("bo"))
    code = started([ann, bo], robots: 1)
    for round in 1..=3 {
      bo.send(lock(code, round, [], 0))
      board = board_of(ann, code)
      expect board.players.map(it => it.has_locked) == [false, true, true]
      expect board.grains.is_empty()
      ann.send(lock(code, round, [], 0))
    }

    board = board_of(ann, code)
    expect board.grains.size == board.history.sum(it => it.popped) >= 6
  })
}
