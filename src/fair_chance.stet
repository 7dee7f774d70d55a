// Proofs that the limits on a move never shut a player out. Nothing calls them.
import ../share/candy { Move, grains_left, has_moved }
import ../share/scoring { true_added, true_popped }
import ./agreement
import ./game { Game }
import ./grains_add_up { waiting_after }
import ./referee
import ./tongue { Tongue }

// Whatever is planted in the open round, the number that will pop is one that may be predicted.
pub proof fn right_answer_is_allowed(game: Game, moves: Tongue) {
  require agreement.has_true_past(game, moves)
  claim true_popped(moves, game.round()) <= game.most_that_could_pop()

  round = game.round()
  grains_add_up.fizzing_is_what_waits(game.tallies, moves)
  prove true_popped(moves, round) <= waiting_after(moves, round - 1) + true_added(moves, round)
  one_move_each(game, moves, round)
  prove true_added(moves, round) <= 3 * moves.count(move => move.round == round)
}

// Someone who is still to move can always lock in, even with an empty packet.
pub proof fn passing_is_legal(game: Game, moves: Tongue, move: Move, now: Moment) {
  require agreement.holds(game, moves)
  require game.is_started and not game.is_over() and not game.is_out_of_time(now)
  require not has_moved(moves, move.player_id, game.round())
  require move.round == game.round() and move.timers.is_empty() and move.prediction == 0
  claim if grains_left(moves, move.player_id) returns _ { referee.is_legal(game, moves, move, now) }

  right_answer_is_allowed(game, moves)
  if moves.first_where(it => it.player_id == move.player_id) is some(earlier) {
    tongue.limits_hold(moves, earlier)
  }
}

proof fn one_move_each(game: Game, moves: Tongue, round: Int) {
  require every move in moves { game.has_player(move.player_id) }
  claim moves.count(move => move.round == round) <= game.seats.size

  made = moves.filter(move => move.round == round)
  prove every move in made { made.count(it => it.player_id == move.player_id) == 1 } by {
    tongue.limits_hold(moves, move)
  }

  pigeonhole(made, move => move.player_id, game.seats.map(seat => seat.player_id))
}
