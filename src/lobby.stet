// Opening a game, and its waiting room.
import calls
import server/backend { Tx, User }
import ../share/setup { Setup, max_players, min_players }
import ./access
import ./account
import ./chance
import ./codes
import ./game { Game, Seat }
import ./robots
import ./state { State }

pub data Guest { key id: Text, name: Text, is_host: Bool, is_you: Bool }

pub data Room {
  code: Text,
  setup: Setup,
  guests: List<Guest>,
  is_seated: Bool,
  is_host: Bool,
  is_started: Bool,
}

// Returns the new game's code.
export mutation open(user: User, edit db: State, edit tx: Tx, setup: Setup) -> Text {
  code = unused_code(db, edit tx)
  seats: List<Seat> = [seat_for(db, user)]
  db.games.insert(code, Game { setup, host_id: user.id, opened: tx.now, seats })
  code
}

// Returns the code of the game that someone has typed, as it's properly written.
export query find(user: User, db: State, typed: Text) -> Text {
  code = codes.tidy(typed)
  _ = access.waiting_room(db, user, code)
  code
}

export query room(user: User, db: State, code: Text) -> Room {
  game = access.waiting_room(db, user, code)
  Room {
    code,
    setup: game.setup,
    guests: game.seats.map(seat => Guest {
      id: seat.player_id,
      name: seat.name,
      is_host: seat.player_id == game.host_id,
      is_you: seat.player_id == user.id,
    }),
    is_seated: game.has_player(user.id),
    is_host: access.is_host(user, game),
    is_started: game.is_started,
  }
}

export mutation sit_down(user: User, edit db: State, code: Text) {
  game = access.waiting_room(db, user, code)
  if game.has_player(user.id) { return }
  check_has_room(game)
  db.games.put(code, with_seat(game, seat_for(db, user)))
}

export mutation add_robot(user: User, edit db: State, code: Text) {
  game = access.hosted_game(db, user, code)
  check_has_room(game)
  seat = robots.spare_seat(game) else panic("there's a robot for every free seat")
  db.games.put(code, with_seat(game, seat))
}

export mutation leave(user: User, edit db: State, code: Text) {
  db.games.put(code, without_seat(access.game(db, user, code), user.id))
}

export mutation remove(user: User, edit db: State, code: Text, player_id: Text) {
  db.games.put(code, without_seat(access.hosted_game(db, user, code), player_id))
}

export mutation cancel(user: User, edit db: State, code: Text) {
  check_not_started(access.hosted_game(db, user, code))
  db.games.remove(code)
}

export mutation start(user: User, edit db: State, code: Text) {
  game = access.hosted_game(db, user, code)
  check_not_started(game)
  if game.seats.size < min_players {
    fail calls.invalid("A game needs at least {min_players} players.")
  }

  db.games.put(code, Game { ..game, is_started: true })
}

fn unused_code(db: State, edit tx: Tx) -> Text {
  var rng = chance.new_rng(edit tx)
  loop {
    code = codes.draw(edit rng)
    if not db.games.has(code) { return code }
  }
}

fn seat_for(db: State, user: User) -> Seat {
  Seat { player_id: user.id, name: account.name_of(db, user.id) }
}

fn with_seat(game: Game, seat: Seat) -> Game { Game { ..game, seats: game.seats + [seat] } }

fn without_seat(game: Game, player_id: Str) -> Game {
  check_not_started(game)
  if player_id == game.host_id {
    fail calls.invalid("The host can't leave, but can cancel the game.")
  }

  Game { ..game, seats: game.seats.filter(seat => seat.player_id != player_id) }
}

fn check_has_room(game: Game) {
  check_not_started(game)
  if game.is_full() { fail calls.invalid("All {max_players} seats are taken.") }
}

fn check_not_started(game: Game) {
  if game.is_started { fail calls.invalid("This game has already started.") }
}
