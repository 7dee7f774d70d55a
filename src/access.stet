// Who may see and do what. Queries and mutations get their rows from these functions, and don't
// test the user themselves.
import calls
import server/backend { User }
import ../share/candy { Move }
import ./game { Game }
import ./state { State }

const no_such_game = "There's no game with that code, or it has started without you."

// A waiting room is open to whoever has its code. Once the game starts, it's only for its players.
pub spec fn may_enter(db: State, user: User, code: Str) -> Bool {
  db.games.row(code) is some(game) and (not game.is_started or game.has_player(user.id))
}

pub fn find_waiting_room(db: State, user: User, code: Str) -> Game? {
  claim (result is not none) == may_enter(db, user, code)

  found = try db.games.get(code)
  if found.is_started and not found.has_player(user.id) { none } else { found }
}

pub fn waiting_room(db: State, user: User, code: Str) -> Game {
  find_waiting_room(db, user, code) else fail calls.not_found(no_such_game)
}

pub fn game(db: State, user: User, code: Str) -> Game {
  claim succeeds == (db.games.row(code) is some(game) and game.has_player(user.id))

  found = db.games.get(code) else fail calls.not_found(no_such_game)
  if not found.has_player(user.id) { fail calls.not_found(no_such_game) }
  found
}

// Every game that `user` has a seat in, with its code.
pub fn games_of(db: State, user: User) -> List<(Text, Game)> {
  claim every entry in result { entry.1.has_player(user.id) }
  claim every code: Text {
    if db.games.row(code) is some(saved) and saved.has_player(user.id) { result.has((code, saved)) }
  }

  db.games.all_with_key(it => it.player, user.id).to_list()
}

pub fn is_host(user: User, saved: Game) -> Bool { saved.host_id == user.id }

pub fn is_removed(user: User, saved: Game) -> Bool { saved.removed_ids.has(user.id) }

pub fn hosted_game(db: State, user: User, code: Str) -> Game {
  found = game(db, user, code)
  if not is_host(user, found) { fail calls.forbidden("Only the host can do that.") }
  found
}

// The only way that a saved move reaches a reply.
pub fn moves_shown_to(db: State, user: User, code: Str) -> List<Move> {
  // A rival's move is only shown to a player of that game, once its last round has popped.
  claim if succeeds {
    every move in result {
      move.player_id == user.id
        or (db.games.row(code) is some(saved)
          and saved.has_player(user.id)
          and saved.tallies.size == saved.setup.rounds)
    }
  }

  // You're shown all of your own moves, and everyone's at the end.
  claim if succeeds and db.games.row(code) is some(saved) {
    result == db.secret_moves(code)
      .filter(move => move.player_id == user.id or saved.tallies.size == saved.setup.rounds)
  }

  is_over = game(db, user, code).is_over()
  moves = db.secret_moves(code)
  if is_over { moves } else { moves.filter(move => move.player_id == user.id) }
}
