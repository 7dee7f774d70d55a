// The referee takes each move, and pops the round once they're all in. It reads everyone's secrets,
// so its entry points return nothing, and all that it tells the players is in the saved Game.
import calls
import server/private_rows { Private }
import ../share/candy { Move, grains_left, has_moved }
import ../share/scoring
import ./game { Game }
import ./state { State }
import ./tongue { Tongue }

pub fn lock_in(edit db: State, code: Str, take saved: Game, move: Move) {
  var game = saved, moves = db.secret_moves(code)
  check_move(game, moves, move)
  moves.push(move)
  game.locked_ids.push(move.player_id)
  if game.seats.all(seat => has_moved(moves, seat.player_id, game.round())) {
    pop_round(edit game, moves)
  }

  db.tongues.put(code, Private<Tongue>(code, moves))
  db.games.put(code, game)
}

fn pop_round(edit game: Game, moves: [Move]) {
  game.tallies.push(scoring.tally(moves, game.round()))
  game.locked_ids.clear()
}

// The rules about saved data would all hold if every move were refused, so this claims exactly when
// one is accepted.
fn check_move(game: Game, moves: [Move], move: Move) {
  claim succeeds
    == (game.is_started
      and move.round == game.tallies.size + 1
      and move.round <= game.setup.rounds
      and not has_moved(moves, move.player_id, move.round)
      and move.timers.size <= grains_left(moves, move.player_id)
      and move.is_spent_by(game.setup.rounds)
      and move.prediction <= game.most_that_could_pop())

  if not game.is_started { fail calls.invalid("This game hasn't started yet.") }
  if move.round < game.round() { fail calls.invalid("Round {move.round} has already popped.") }
  if game.is_over() { fail calls.invalid("This game is over.") }
  if move.round > game.round() { fail calls.invalid("Round {move.round} hasn't begun yet.") }
  if has_moved(moves, move.player_id, move.round) {
    fail calls.invalid("You've already locked in for this round, and that can't be changed.")
  }

  left = grains_left(moves, move.player_id)
  if move.timers.size > left {
    fail calls.invalid("Your packet has {left.with_noun("grain", "grains")} left.")
  }

  if not move.is_spent_by(game.setup.rounds) {
    fail calls.invalid("Every grain has to pop by round {game.setup.rounds}, which is the last.")
  }

  most = game.most_that_could_pop()
  if move.prediction > most {
    fail calls.invalid("At most {most} grains could pop this round.")
  }
}
