// Making a move.
import server/backend { Now, Tx, User }
import ../share/candy { Move, Prediction, RoundNumber, Timers }
import ./access
import ./referee
import ./state { State }

// `round` is the one that the player was shown, so a move that arrives late can't land in the next.
export mutation lock_in(
  user: User,
  edit db: State,
  edit tx: Tx,
  code: Text,
  round: RoundNumber,
  timers: Timers,
  prediction: Prediction,
) {
  game = access.game(db, user, code)
  move = Move { player_id: user.id, round, timers, prediction }
  referee.lock_in(edit db, edit tx, code, game, move)
}

// A countdown goes by this, since a device's clock may be wrong.
export query time(_user: User, now: Now) -> Moment { now }
