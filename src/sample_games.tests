// Games that are built by hand, for tests that don't need a server.
import ../share/candy { Move }
import ../share/scoring
import ../share/setup { Length, Setup }
import ./game { Game, Seat }

// The first player is the host, and each is named after their id.
pub fn waiting(player_ids: [Str], rounds: Length = 3) -> Game {
  Game {
    setup: Setup { title: "Friday fizz", rounds, pace: :brisk },
    host_id: player_ids[0],
    opened: Moment.epoch(),
    seats: player_ids.map(id => Seat { player_id: id, name: id }),
  }
}

pub fn playing(player_ids: [Str], rounds: Length = 3) -> Game {
  Game { ..waiting(player_ids, rounds), is_started: true }
}

// Returns the game once that many of its rounds have popped.
pub fn after_rounds(game: Game, moves: [Move], rounds: Int) -> Game {
  Game { ..game, tallies: List.filled_by(rounds, i => scoring.tally(moves, i + 1)) }
}
