// Proofs that what a player is told doesn't depend on their rivals' secrets. Nothing calls them.
import server/backend { Tx, User }
import server/private_rows { Private }
import ../share/candy { Prediction, RoundNumber, Timers }
import ./access
import ./board
import ./play
import ./state { State }
import ./tongue { Tongue }

type Reply<T, E> = shown(T) | refused(E)

// A refusal could give a secret away too, so it's compared like any other reply.
fn reply<T, E>(ask: fn() -> T fails E) -> Reply<T, E> {
  :shown(ask() catch refusal { return :refused(refusal) })
}

// Until a game's last round has popped, your rivals' moves can be swapped for any others at all,
// and its board stays just the same. For a stranger, that's so after the end too.
pub fn rivals_moves_change_no_board(
  edit db: State,
  user: User,
  code: Text,
  one: Tongue,
  other: Tongue,
) -> ProofOnly<Bool> fails nothing {
  claim result

  // This doesn't use Game's methods, or a mistake there would change the rule along with the code.
  may_see_all = db.games.get(code) is some(game)
    and game.tallies.size == game.setup.rounds
    and game.seats.any(seat => seat.player_id == user.id)
  if may_see_all { return proof_only(true) }
  if one.filter(it => it.player_id == user.id) != other.filter(it => it.player_id == user.id) {
    return proof_only(true)
  }

  db.tongues.put(code, Private(code, one))
  spec first = db
  prove db.secret_moves(code) == one
  before = reply(() => board.show(user, db, code))
  db.tongues.put(code, Private(code, other))
  prove db.secret_moves(code) == other
  after = reply(() => board.show(user, db, code))
  prove if access.moves_shown_to(first, user, code) returns a
      and access.moves_shown_to(db, user, code) returns b {
    identical(a, b)
  }

  prove (before is :shown(_)) == (after is :shown(_))
  prove if before is :shown(x) and after is :shown(y) { identical(x.rematch, y.rematch) }
  prove if before is :shown(x) and after is :shown(y) { identical(x.grains, y.grains) }
  prove if before is :shown(x) and after is :shown(y) { identical(x, y) }
  proof_only(identical(before, after))
}

// Whatever your rivals' moves are, your own is accepted alike, or refused in the same words. Each
// run has its own random numbers, so that goes for the moves that robots are about to make too.
pub fn rivals_moves_change_no_refusal(
  edit first: State,
  edit second: State,
  edit tx: Tx,
  edit other_tx: Tx,
  user: User,
  code: Text,
  one: Tongue,
  other: Tongue,
  round: RoundNumber,
  timers: Timers,
  prediction: Prediction,
) -> ProofOnly<Bool> fails nothing {
  claim result

  if tx.now != other_tx.now { return proof_only(true) }
  if one.filter(it => it.player_id == user.id) != other.filter(it => it.player_id == user.id) {
    return proof_only(true)
  }

  if first.games.get(code) != second.games.get(code) { return proof_only(true) }
  first.tongues.put(code, Private(code, one))
  second.tongues.put(code, Private(code, other))
  prove first.secret_moves(code) == one
  prove second.secret_moves(code) == other
  before = reply(() => play.lock_in(user, edit first, edit tx, code, round, timers, prediction))
  after =
    reply(() => play.lock_in(user, edit second, edit other_tx, code, round, timers, prediction))
  proof_only(identical(before, after))
}
