// The part of a game that all of its players may see.
import ../share/setup { Setup, max_players, min_players }

pub data Seat { player_id: Text, name: Text }

pub data Game {
  setup: Setup,
  host_id: Text,
  opened: Moment,
  seats: List<Seat>,
  is_started: Bool = false,
} where seats.size <= max_players and (seats.size >= min_players or not is_started)

pub fn Game.has_player(self, player_id: Str) -> Bool {
  @seats.any(seat => seat.player_id == player_id)
}

pub fn Game.is_full(self) -> Bool { @seats.size >= max_players }
