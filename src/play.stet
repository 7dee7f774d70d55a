// Making a move.
import server/backend { User }
import ../share/candy { Move, Prediction, RoundNumber, Timers }
import ./access
import ./referee
import ./state { State }

// `round` is the one that the player was shown, so a move that arrives late can't land in the next.
export mutation lock_in(
  user: User,
  edit db: State,
  code: Text,
  round: RoundNumber,
  timers: Timers,
  prediction: Prediction,
) {
  game = access.game(db, user, code)
  referee.lock_in(edit db, code, game, Move { player_id: user.id, round, timers, prediction })
}
