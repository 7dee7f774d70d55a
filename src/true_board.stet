// Proofs that the board which a player is sent is true to the moves that were made. The figures
// here are worked out from the moves alone, and not from the saved tallies that the board is drawn
// from.
part of board

import ../share/candy { has_moved }
import ../share/scoring { true_added, true_popped }
import ./agreement
import ./grains_add_up { waiting_after }
import ./hint { rivals_due, rivals_planted }

spec fn is_closest(moves: [Move], round: Int, player_id: Str) -> Bool {
  popped = true_popped(moves, round)
  any own in moves {
    own.round == round and own.player_id == player_id and every other in moves {
      other.round != round or (own.prediction - popped).abs() <= (other.prediction - popped).abs()
    }
  }
}

spec fn true_points(moves: [Move], rounds: Int, player_id: Str) -> Int {
  range_list(0, rounds).count(i => is_closest(moves, i + 1, player_id))
}

spec fn is_by_stand_in(moves: [Move], round: Int, player_id: Str) -> Bool {
  any move in moves {
    move.player_id == player_id and move.round == round and move.by_stand_in
  }
}

spec fn true_stand_in_points(moves: [Move], rounds: Int, player_id: Str) -> Int {
  range_list(0, rounds)
    .count(i => is_closest(moves, i + 1, player_id) and is_by_stand_in(moves, i + 1, player_id))
}

spec fn is_prediction_of(shown: Int?, moves: [Move], round: Int, player_id: Str) -> Bool {
  prediction = shown else return not has_moved(moves, player_id, round)
  any move in moves {
    move.player_id == player_id and move.round == round and move.prediction == prediction
  }
}

spec fn is_true_player(shown: Player, seat: Seat, game: Game, moves: [Move]) -> Bool {
  rounds = game.tallies.size
  shown.id == seat.player_id
    and shown.name == seat.name
    and shown.is_robot == seat.player_id.starts_with("robot-")
    and shown.is_away == (game.away_ids.has(seat.player_id) and rounds < game.setup.rounds)
    and shown.points == true_points(moves, rounds, seat.player_id)
    and shown.stand_in_points == true_stand_in_points(moves, rounds, seat.player_id)
    and shown.place
      == 1 + game.seats.count(it => true_points(moves, rounds, it.player_id) > shown.points)
    and shown.has_locked == has_moved(moves, seat.player_id, rounds + 1)
}

spec fn is_true_outcome(shown: Outcome, seat: Seat, moves: [Move], round: Int) -> Bool {
  shown.player_id == seat.player_id
    and shown.name == seat.name
    and is_prediction_of(shown.prediction, moves, round, seat.player_id)
    and shown.by_stand_in == is_by_stand_in(moves, round, seat.player_id)
    and shown.has_point == is_closest(moves, round, seat.player_id)
}

spec fn is_true_round(shown: PoppedRound, seats: [Seat], moves: [Move], round: Int) -> Bool {
  shown.number == round
    and shown.added == true_added(moves, round)
    and shown.popped == true_popped(moves, round)
    and shown.fizzing == waiting_after(moves, round)
    and shown.outcomes.size == seats.size
    and every i in 0..seats.size { is_true_outcome(shown.outcomes[i], seats[i], moves, round) }
}

spec fn true_grains(move: Move) -> [Grain] {
  move.timers.map(timer => Grain {
    player_id: move.player_id,
    timer,
    planted_in: move.round,
    pops_in: move.round + timer.delay,
  })
}

// The points, places, locks, totals, predictions, marks and stars that `show` sends.
pub proof fn scores_are_true(db: State, user: User, code: Text, game: Game, shown: Board) {
  require db.is_valid()
  require db.games.row(code) is some(saved) and identical(saved, game)
  require show(user, db, code) returns sent and identical(sent, shown)

  spec moves = db.secret_moves(code)

  claim shown.players.size == game.seats.size
  claim every i in 0..game.seats.size {
    is_true_player(shown.players[i], game.seats[i], game, moves)
  }

  claim shown.history.size == game.tallies.size
  claim every i in 0..game.tallies.size {
    is_true_round(shown.history[i], game.seats, moves, i + 1)
  }

  // Every grain has popped by the end.
  claim shown.is_over == (shown.history.size == game.setup.rounds)
  claim if shown.is_over { shown.history[game.setup.rounds - 1].fizzing == 0 }

  prove agreement.holds(game, moves)
  prove every i in 0..game.seats.size {
    is_true_player(shown.players[i], game.seats[i], game, moves)
  } by {
    player_is_true(game, moves, game.seats[i])
  }

  prove every i in 0..game.tallies.size {
    is_true_round(shown.history[i], game.seats, moves, i + 1)
  } by {
    round_is_true(game, moves, i)
  }

  prove waiting_after(moves, game.setup.rounds) == 0
}

// The rest of what it sends: your grains, or everyone's at the end, and what you need for a move.
pub proof fn grains_are_true(db: State, user: User, code: Text, game: Game, shown: Board) {
  require db.games.row(code) is some(saved) and identical(saved, game)
  require show(user, db, code) returns sent and identical(sent, shown)

  spec moves = db.secret_moves(code)
  spec visible =
    moves.filter(it => it.player_id == user.id or game.tallies.size == game.setup.rounds)
  spec open_move = moves.first_where(it => it.player_id == user.id and it.round == game.round())

  claim shown.grains == visible.flat_map(true_grains)
  claim shown.grains_left == 12 - candy.grains_planted_by(moves, user.id)
  claim is_prediction_of(shown.your_prediction, moves, game.tallies.size + 1, user.id)
  claim shown.is_locked_by_stand_in == (open_move?.by_stand_in == true)
  claim (shown.code, shown.your_id, shown.setup) == (code, user.id, game.setup)
  claim (shown.deadline, shown.most_that_could_pop) == (game.deadline, game.most_that_could_pop())

  if access.moves_shown_to(db, user, code) returns given {
    prove given == visible
    prove candy.grains_planted_by(given, user.id) == candy.grains_planted_by(moves, user.id)
    prove is_prediction_of(shown.your_prediction, given, game.tallies.size + 1, user.id)
    prove shown.grains == given.flat_map(grains_of)
    prove every move in given { grains_of(move) == true_grains(move) }
    prove shown.grains == given.flat_map(true_grains)
  }
}

// What it says of your rivals' grains. No move in the open round counts toward any of this.
pub proof fn hint_is_true(db: State, user: User, code: Text, game: Game, shown: Board) {
  require db.is_valid()
  require db.games.row(code) is some(saved) and identical(saved, game)
  require show(user, db, code) returns sent and identical(sent, shown)

  spec moves = db.secret_moves(code)
  spec round = game.tallies.size + 1

  // The hint never promises more than will pop.
  claim 0 <= shown.rivals_sure_to_pop <= rivals_due(moves, user.id, round, 0)

  claim shown.rivals_fizzing
    == rivals_due(moves, user.id, round, 0) + rivals_due(moves, user.id, round, 1)

  // In the totals, a grain that has just popped at once can pass for one that is still waiting.
  spec waited = rivals_planted(moves, user.id, round - 2, :round_after)
  spec decoys = rivals_planted(moves, user.id, round - 1, :now)
  claim shown.rivals_sure_to_pop
    == if round == game.setup.rounds { shown.rivals_fizzing } else { max(0, waited - decoys) }

  prove agreement.holds(game, moves)
  if access.moves_shown_to(db, user, code) returns given {
    own = given.filter(move => move.player_id == user.id)
    prove own == moves.filter(move => move.player_id == user.id)
    prove shown.rivals_fizzing == rivals_fizzing(game, own)
    prove shown.rivals_sure_to_pop == rivals_sure_to_pop(game, own)
    hint.follows_from_totals(game, moves, user.id, own)
  }
}

proof fn player_is_true(game: Game, moves: [Move], seat: Seat) {
  require agreement.holds(game, moves)
  claim if player(game, seat) returns shown { is_true_player(shown, seat, game, moves) }

  points_are_true(game.tallies, moves, seat.player_id)
  prove every it in game.seats {
    game.points(it.player_id) == true_points(moves, game.tallies.size, it.player_id)
  } by {
    points_are_true(game.tallies, moves, it.player_id)
  }
}

proof fn round_is_true(game: Game, moves: [Move], index: Int) {
  require agreement.holds(game, moves) and 0 <= index < game.tallies.size
  claim if popped_round(game, index) returns shown {
    is_true_round(shown, game.seats, moves, index + 1)
  }

  grains_add_up.fizzing_is_what_waits(game.tallies[..index + 1], moves)
  prove every seat in game.seats {
    is_true_outcome(outcome(game.tallies[index], seat), seat, moves, index + 1)
  } by {
    outcome_is_true(game.tallies[index], moves, index + 1, seat)
  }
}

proof fn outcome_is_true(tally: Tally, moves: [Move], round: Int, seat: Seat) {
  require agreement.is_tally_of(tally, moves, round)
  claim is_true_outcome(outcome(tally, seat), seat, moves, round)

  guesses_are_moves(tally, moves, round)
  point_is_true(tally, moves, round, seat.player_id)
}

proof fn guesses_are_moves(tally: Tally, moves: [Move], round: Int) {
  require agreement.is_tally_of(tally, moves, round)
  claim every move in moves {
    if move.round == round { tally.guesses.has(scoring.guess_of(move)) }
  }

  claim every guess in tally.guesses {
    any move in moves {
      move.round == round
        and move.player_id == guess.player_id
        and move.prediction == guess.prediction
        and move.by_stand_in == guess.by_stand_in
    }
  }
}

proof fn point_is_true(tally: Tally, moves: [Move], round: Int, player_id: Str) {
  require agreement.is_tally_of(tally, moves, round)
  claim tally.gives_point_to(player_id) == is_closest(moves, round, player_id)
  claim tally.had_stand_in(player_id) == is_by_stand_in(moves, round, player_id)

  guesses_are_moves(tally, moves, round)
}

proof fn points_are_true(tallies: [Tally], moves: [Move], player_id: Str) {
  require every i in 0..tallies.size { agreement.is_tally_of(tallies[i], moves, i + 1) }
  claim scoring.points(tallies, player_id) == true_points(moves, tallies.size, player_id)
  claim scoring.stand_in_points(tallies, player_id)
    == true_stand_in_points(moves, tallies.size, player_id)

  if tallies.size == 0 { return }
  points_are_true(tallies[..tallies.size - 1], moves, player_id)
  point_is_true(tallies[tallies.size - 1], moves, tallies.size, player_id)
}
