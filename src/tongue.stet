// The secret part of a game: every move that has been made in it, in order.
import ../share/candy { Move, grains_left }

// Nobody plants more than their packet holds, or moves twice in a round.
pub type Tongue = List<Move>
  where it.all(move => grains_left(it, move.player_id) >= 0 and is_only_move(it, move))

fn is_only_move(moves: [Move], move: Move) -> Bool {
  moves.count(other => other.player_id == move.player_id and other.round == move.round) == 1
}

// The brief's limits, without the helpers and constants that these types share with the referee.
pub proof fn limits_hold(tongue: Tongue, move: Move) {
  require tongue.has(move)
  claim move.timers.size <= 3
  claim if grains_left(tongue, move.player_id) returns _ {
    candy.grains_planted_by(tongue, move.player_id) <= 12
  }

  claim tongue.count(it => it.player_id == move.player_id and it.round == move.round) == 1
}
