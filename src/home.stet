// The games that someone is in, and how their earlier ones went.
import fields
import server/backend { User }
import ../share/scoring
import ./access
import ./game { Game }
import ./state { State }

// These are in the order that they're listed in, with what needs attention first.
pub type Status = your_move | gathering | waiting_for_others | away

pub data CurrentGame {
  key code: Text,
  title: Text,
  rivals: List<Text>,
  status: Status,
  round: Int,
  rounds: Int,
  deadline: Moment?,
}

pub data PastGame {
  key code: Text,
  title: Text,
  opened: Moment,
  players: Int,
  place: Int,
  points: Int,
  stand_in_points: Int,  // These are among `points`.
}

pub PastGame is fields.Fields

pub data Home { current: List<CurrentGame>, past: List<PastGame> }

export query show(user: User, db: State) -> Home {
  games = access.games_of(db, user).sorted_by(((_, game)) => game.opened).reversed()
  Home {
    current: games
      .filter(((_, game)) => not game.is_over())
      .map(((code, game)) => current_game(code, game, user.id))
      .sorted_by(game => Int(game.status)),
    past: games
      .filter(((_, game)) => game.is_over())
      .map(((code, game)) => past_game(code, game, user.id)),
  }
}

fn current_game(code: Str, game: Game, player_id: Str) -> CurrentGame {
  CurrentGame {
    code,
    title: game.setup.title,
    rivals: game.seats.filter(seat => seat.player_id != player_id).map(seat => seat.name),
    status: status(game, player_id),
    round: game.round(),
    rounds: game.setup.rounds,
    deadline: game.deadline,
  }
}

fn status(game: Game, player_id: Str) -> Status {
  if not game.is_started { return :gathering }
  if game.is_away(player_id) { return :away }
  if game.locked_ids.has(player_id) { :waiting_for_others } else { :your_move }
}

fn past_game(code: Str, game: Game, player_id: Str) -> PastGame {
  PastGame {
    code,
    title: game.setup.title,
    opened: game.opened,
    players: game.seats.size,
    place: game.place(player_id),
    points: game.points(player_id),
    stand_in_points: scoring.stand_in_points(game.tallies, player_id),
  }
}
