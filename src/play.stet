// Making a move, or leaving that to a stand-in.
import calls
import server/backend { Now, Tx, User }
import ../share/candy { Move, Prediction, RoundNumber, Timers }
import ./access
import ./agreement
import ./announcements
import ./referee
import ./state { State }

// `round` is the one that the player was shown, so a move that arrives late can't land in the next.
export mutation lock_in(
  user: User,
  edit db: State,
  edit tx: Tx,
  code: Text,
  round: RoundNumber,
  timers: Timers,
  prediction: Prediction,
) {
  // The rules about saved data would all hold if every move were refused, dropped or altered.
  spec sent = Move { player_id: user.id, round, timers, prediction }
  spec earlier = (old db).secret_moves(code)
  claim succeeds
    == ((old db).games.row(code) is some(saved)
      and saved.has_player(user.id)
      and referee.is_legal(saved, earlier, sent, (old tx).now))

  // It's saved just as it was sent, and only robots' and stand-ins' moves are saved along with it.
  claim if succeeds and (old db).games.row(code) is some(saved) {
    referee.only_automatic_moves_follow(
      saved.with_back(user.id),
      earlier + [sent],
      db.secret_moves(code),
    )
  }

  // All that the others are told is that you're back, who has locked in, and the round's tally if
  // that's everyone.
  claim if succeeds
      and (old db).games.row(code) is some(before)
      and agreement.holds(before, earlier) {
    db.games.row(code) is some(after)
      and announcements.shows_lock(before.with_back(user.id), after, user.id, (old tx).now)
  }

  // The game still agrees with its moves, as `State.rules` asks.
  claim if succeeds and agreement.holds((old db).games.row(code), earlier) {
    agreement.holds(db.games.row(code), db.secret_moves(code))
  }

  claim if succeeds {
    identical(db, State { ..old db, games: db.games, tongues: db.tongues })
      and db.games.differs_only_at((old db).games, code)
      and db.tongues.differs_only_at((old db).tongues, code)
  }

  game = access.game(db, user, code)
  move = Move { player_id: user.id, round, timers, prediction }
  referee.lock_in(edit db, edit tx, code, game.with_back(user.id), move)
}

export mutation step_away(user: User, edit db: State, edit tx: Tx, code: Text) {
  spec earlier = (old db).secret_moves(code)
  claim succeeds
    == ((old db).games.row(code) is some(saved)
      and saved.has_player(user.id)
      and saved.is_started
      and saved.tallies.size < saved.setup.rounds)

  claim if succeeds and (old db).games.row(code) is some(before) and before.away_ids.has(user.id) {
    identical(db, old db)
  }

  // Otherwise you're away, and your stand-in locks in if the clock is running. The others are told
  // just that, and the round's tally if it pops.
  claim if succeeds
      and (old db).games.row(code) is some(before)
      and not before.away_ids.has(user.id)
      and agreement.holds(before, earlier) {
    db.games.row(code) is some(after)
      and announcements.shows_step_away(before.with_away(user.id), after, (old tx).now)
      and referee.only_automatic_moves_follow(
        before.with_away(user.id),
        earlier,
        db.secret_moves(code),
      )
  }

  claim if succeeds {
    identical(db, State { ..old db, games: db.games, tongues: db.tongues })
      and (db.games.differs_only_at((old db).games, code) or identical(db.games, (old db).games))
      and (db.tongues.differs_only_at((old db).tongues, code)
        or identical(db.tongues, (old db).tongues))
  }

  game = access.game(db, user, code)
  if not game.is_started { fail calls.invalid("This game hasn't started yet.") }
  if game.is_over() { fail calls.invalid("This game is over.") }
  if game.is_away(user.id) { return }
  referee.step_away(edit db, edit tx, code, game.with_away(user.id))
}

export mutation come_back(user: User, edit db: State, code: Text) {
  claim succeeds == ((old db).games.row(code) is some(saved) and saved.has_player(user.id))

  // You're back at once, and nothing else changes.
  claim if succeeds and (old db).games.row(code) is some(before) {
    db.games.row(code) is some(after)
      and not after.is_away(user.id)
      and (identical(after, before) or identical(after, before.with_back(user.id)))
  }

  claim identical(db, State { ..old db, games: db.games })
  claim db.games.differs_only_at((old db).games, code) or identical(db.games, (old db).games)

  game = access.game(db, user, code)
  if game.is_away(user.id) { db.games.put(code, game.with_back(user.id)) }
}

// A countdown goes by this, since a device's clock may be wrong.
export query time(_user: User, now: Now) -> Moment { now }
