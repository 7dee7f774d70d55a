// A game that has started, as one of its players may see it.
part true_board

import calls
import fields
import server/backend { User }
import ../share/candy { Move, Timer }
import ../share/scoring { Tally }
import ../share/setup { Setup }
import ./access
import ./account
import ./game { Game, Seat, is_robot }
import ./hint { rivals_fizzing, rivals_sure_to_pop }
import ./state { State }

// Players who are tied share a `place`, which counts from 1.
pub data Player {
  key id: Text,
  name: Text,
  is_robot: Bool,
  is_away: Bool,
  points: Int,
  stand_in_points: Int,  // These are among `points`.
  place: Int,
  has_locked: Bool,
}

// `prediction` is none for a player who missed the round.
pub data Outcome {
  key player_id: Text,
  name: Text,
  prediction: Int?,
  by_stand_in: Bool,
  has_point: Bool,
}

// `fizzing` is what was left on the tongue afterward.
pub data PoppedRound {
  key number: Int,
  added: Int,
  popped: Int,
  fizzing: Int,
  outcomes: List<Outcome>,
}

pub PoppedRound is fields.Fields

pub data Grain { player_id: Text, timer: Timer, planted_in: Int, pops_in: Int }

// A rematch is `missed` if it has started without you.
pub type Rematch = not_opened | waiting(host_name: Text) | joined | removed | missed

pub data Board {
  code: Text,
  setup: Setup,
  your_id: Text,
  players: List<Player>,  // In the order of their seats.
  history: List<PoppedRound>,
  is_over: Bool,
  deadline: Moment?,
  most_that_could_pop: Int,
  rivals_fizzing: Int,      // As of the latest round that popped.
  rivals_sure_to_pop: Int,  // At least this many of those pop in the open round.
  grains: List<Grain>,      // Just your own, until the game is over.
  grains_left: Int,
  your_prediction: Int?,  // For the open round, once you've locked in.
  is_locked_by_stand_in: Bool,
  rematch: Rematch,
}

export query show(user: User, db: State, code: Text) -> Board {
  claim succeeds
    == (db.games.row(code) is some(saved) and saved.is_started and saved.has_player(user.id))

  game = access.game(db, user, code)
  if not game.is_started { fail calls.invalid("This game hasn't started yet.") }
  draw(code, game, user.id, access.moves_shown_to(db, user, code), rematch_for(db, user, game))
}

fn draw(code: Str, game: Game, your_id: Str, moves: [Move], take rematch: Rematch) -> Board {
  your_move = moves.first_where(move => move.player_id == your_id and move.round == game.round())
  own_moves = moves.filter(move => move.player_id == your_id)
  Board {
    code,
    setup: game.setup,
    your_id,
    players: game.seats.map(seat => player(game, seat)),
    history: List.filled_by(game.tallies.size, i => popped_round(game, i)),
    is_over: game.is_over(),
    deadline: game.deadline,
    most_that_could_pop: game.most_that_could_pop(),
    rivals_fizzing: rivals_fizzing(game, own_moves),
    rivals_sure_to_pop: rivals_sure_to_pop(game, own_moves),
    grains: moves.flat_map(grains_of),
    grains_left: candy.grains_left(moves, your_id),
    your_prediction: your_move?.prediction,
    is_locked_by_stand_in: your_move?.by_stand_in == true,
    rematch,
  }
}

fn rematch_for(db: State, user: User, game: Game) -> Rematch {
  code = game.rematch_code else return :not_opened
  if not db.games.has(code) { return :not_opened }
  next = access.find_waiting_room(db, user, code) else return :missed
  if next.has_player(user.id) { return :joined }
  if access.is_removed(user, next) { return :removed }

  // Its host is named as in this game. In data from an early release, it may be a stranger.
  host = game.seats.first_where(seat => seat.player_id == next.host_id)
  :waiting(host?.name else account.name_of(db, next.host_id))
}

fn player(game: Game, seat: Seat) -> Player {
  Player {
    id: seat.player_id,
    name: seat.name,
    is_robot: is_robot(seat.player_id),
    is_away: game.is_away(seat.player_id),
    points: game.points(seat.player_id),
    stand_in_points: scoring.stand_in_points(game.tallies, seat.player_id),
    place: game.place(seat.player_id),
    has_locked: game.locked_ids.has(seat.player_id),
  }
}

fn grains_of(move: Move) -> List<Grain> {
  move.timers.map(timer => Grain {
    player_id: move.player_id,
    timer,
    planted_in: move.round,
    pops_in: timer.pops_in(move.round),
  })
}

fn popped_round(game: Game, index: Int) -> PoppedRound {
  tally = game.tallies[index]
  PoppedRound {
    number: index + 1,
    added: tally.added,
    popped: tally.popped,
    fizzing: scoring.fizzing(game.tallies[..index + 1]),
    outcomes: game.seats.map(seat => outcome(tally, seat)),
  }
}

fn outcome(tally: Tally, seat: Seat) -> Outcome {
  Outcome {
    player_id: seat.player_id,
    name: seat.name,
    prediction: tally.guesses.first_where(guess => guess.player_id == seat.player_id)?.prediction,
    by_stand_in: tally.had_stand_in(seat.player_id),
    has_point: tally.gives_point_to(seat.player_id),
  }
}
