// Opening a game, and its waiting room.
import calls { Seen }
import server/backend { Tx, User }
import ../share/codes
import ../share/setup { Setup, max_players, min_players, removed_notice }
import ./access
import ./account
import ./chance
import ./game { Game, Seat, is_robot, max_games_a_day }
import ./game_rules { keeps_seats_sound }
import ./robots
import ./seat_names
import ./state { State }

pub data Guest { key id: Text, name: Text, is_host: Bool, is_you: Bool, is_robot: Bool }

pub data Room {
  code: Text,
  setup: Setup,
  guests: List<Guest>,
  is_seated: Bool,
  is_removed: Bool,
  is_host: Bool,
  is_started: Bool,
}

// Returns the new game's code.
export mutation open(user: User, edit db: State, edit tx: Tx, setup: Setup) -> Text {
  // The game has the length, the clock and the name that its host chose.
  claim if succeeds {
    db.games.row(result) is some(game) and game.setup == setup and game.host_id == user.id
  }

  add_game(edit db, edit tx, user, setup, [])
}

// Returns the code of the game that someone has typed or pasted, as it's properly written.
export query find(user: User, db: State, typed: Text) -> Text {
  claim succeeds == access.may_enter(db, user, codes.in_text(typed))
  claim if succeeds { result == codes.in_text(typed) }

  code = codes.in_text(typed)
  _ = access.waiting_room(db, user, code)
  code
}

export query room(user: User, db: State, code: Text) -> Room {
  claim succeeds == access.may_enter(db, user, code)

  // It's that game's room, and shows everyone who has a seat.
  claim if succeeds and db.games.row(code) is some(game) {
    (result.code, result.setup) == (code, game.setup)
      and result.guests.map(guest => guest.id) == game.seats.map(seat => seat.player_id)
  }

  // Each has their seat's name, and just the robots are marked as robots.
  claim if succeeds and db.games.row(code) is some(game) {
    result.guests.map(guest => guest.name) == game.seats.map(seat => seat.name)
      and every guest in result.guests { guest.is_robot == guest.id.starts_with("robot-") }
  }

  room_for(user, code, access.waiting_room(db, user, code))
}

fn room_for(user: User, code: Str, game: Game) -> Room {
  Room {
    code,
    setup: game.setup,
    guests: game.seats.map(seat => Guest {
      id: seat.player_id,
      name: seat.name,
      is_host: seat.player_id == game.host_id,
      is_you: seat.player_id == user.id,
      is_robot: is_robot(seat.player_id),
    }),
    is_seated: game.has_player(user.id),
    is_removed: access.is_removed(user, game),
    is_host: access.is_host(user, game),
    is_started: game.is_started,
  }
}

export mutation sit_down(user: User, edit db: State, code: Text) {
  // The rules about saved data would all hold if everyone were turned away.
  claim succeeds
    == ((old db).games.row(code) is some(game)
      and (game.has_player(user.id)
        or (not game.is_started and game.seats.size < 8 and not game.removed_ids.has(user.id))))
  claim if succeeds {
    db.games.row(code) is some(game) and game.has_player(user.id)
  }

  take_seat(edit db, user, code)
}

export mutation add_robot(user: User, edit db: State, code: Text) {
  game = access.hosted_game(db, user, code)
  check_has_room(game)
  seat = robots.spare_seat(game) else panic("there's a robot for every free seat")
  db.games.put(code, with_seat(game, seat))
}

export mutation leave(user: User, edit db: State, code: Text) {
  db.games.put(code, without_seat(access.game(db, user, code), user.id))
}

export mutation remove(user: User, edit db: State, code: Text, player_id: Text) {
  claim if succeeds {
    db.games.row(code) is some(after) and not after.has_player(player_id)
  }

  game = access.hosted_game(db, user, code)
  var rest = without_seat(game, player_id)

  // Someone who leaves while the host is confirming is removed all the same.
  is_person = not is_robot(player_id) and (game.has_player(player_id) or db.names.has(player_id))
  if is_person and not rest.removed_ids.has(player_id) { rest.removed_ids.push(player_id) }
  prove keeps_seats_sound(game, rest)
  db.games.put(code, rest)
}

export mutation cancel(user: User, edit db: State, code: Text) {
  check_not_started(access.hosted_game(db, user, code))
  db.games.remove(code)
}

// The players can't be changed afterward, so they have to be those that the host was looking at.
export mutation start(user: User, edit db: State, seen: Seen<Room>) {
  claim if succeeds {
    db.games.row(seen.value.code) is some(started)
      and started.is_started
      and started.seats.map(seat => seat.player_id) == seen.value.guests.map(guest => guest.id)
  }

  code = seen.value.code
  game = access.hosted_game(db, user, code)
  check_not_started(game)
  seen.check_unchanged(
    room_for(user, code, game),
    message: "The players have just changed. Check them, and start again.",
  )
  if game.seats.size < min_players {
    fail calls.invalid("A game needs at least {min_players} players.")
  }

  db.games.put(code, Game { ..game, is_started: true })
}

// Seats the caller in a finished game's rematch, and returns its code. The first to ask hosts it,
// so friends who press the button together end up in the same game.
export mutation rematch(user: User, edit db: State, edit tx: Tx, code: Text) -> Text {
  finished = access.game(db, user, code)
  if not finished.is_over() { fail calls.invalid("This game isn't over yet.") }

  // If the rematch was cancelled, there can be another.
  if finished.rematch_code is some(existing) and db.games.has(existing) {
    take_seat(edit db, user, existing)
    return existing
  }

  robot_ids = finished.seats.map(seat => seat.player_id).filter(id => is_robot(id))
  new_code = add_game(edit db, edit tx, user, finished.setup, robot_ids)
  db.games.put(code, Game { ..finished, rematch_code: new_code })
  new_code
}

// Returns the new game's code.
fn add_game(edit db: State, edit tx: Tx, host: User, setup: Setup, robot_ids: [Text]) -> Text {
  var game = Game { setup, host_id: host.id, opened: tx.now, seats: [seat_for(db, host)] }
  for id in robot_ids {
    invariant identical(game, Game { setup, host_id: host.id, opened: tx.now, seats: game.seats })
    invariant game.has_player(host.id) and seat_names.are_distinct(game.seats)
    invariant is_robot(host.id) or game.seats.count(seat => seat.player_id == host.id) == 1
    invariant every seat in game.seats { seat.player_id == host.id or is_robot(seat.player_id) }

    game = with_seat(game, robots.seat_for(id))
  }

  if db.games.count_by(it => it.host_and_day, game.host_and_day()) >= max_games_a_day {
    fail calls.invalid("You've opened {max_games_a_day} games today. A friend can host the next.")
  }

  code = unused_code(db, edit tx)
  db.games.insert(code, game)
  code
}

fn take_seat(edit db: State, user: User, code: Str) {
  game = access.waiting_room(db, user, code)
  if game.has_player(user.id) { return }
  if access.is_removed(user, game) { fail calls.forbidden(removed_notice) }
  check_has_room(game)
  db.games.put(code, with_seat(game, seat_for(db, user)))
}

// A rematch that was cancelled keeps its code, or the game before it would lead to a stranger's.
fn unused_code(db: State, edit tx: Tx) -> Text {
  var rng = chance.new_rng(edit tx)
  loop {
    code = codes.draw(edit rng)
    if not db.games.has(code) and db.games.count_by(it => it.rematch, code) == 0 { return code }
  }
}

fn seat_for(db: State, user: User) -> Seat {
  Seat { player_id: user.id, name: account.name_of(db, user.id) }
}

fn with_seat(game: Game, seat: Seat) -> Game {
  claim game.has_player(seat.player_id) or keeps_seats_sound(game, result)

  Game { ..game, seats: seat_names.add(game.seats, seat) }
}

fn without_seat(game: Game, player_id: Str) -> Game {
  claim if succeeds { keeps_seats_sound(game, result) }

  check_not_started(game)
  if player_id == game.host_id {
    fail calls.invalid("The host can't leave, but can cancel the game.")
  }

  Game { ..game, seats: game.seats.filter(seat => seat.player_id != player_id) }
}

fn check_has_room(game: Game) {
  check_not_started(game)
  if game.is_full() { fail calls.invalid("All {max_players} seats are taken.") }
}

fn check_not_started(game: Game) {
  if game.is_started { fail calls.invalid("This game has already started.") }
}
