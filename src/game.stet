// The part of a game that all of its players may see.
import ../share/setup { Setup, max_players }

pub data Game { setup: Setup, host_id: Text, opened: Moment, player_ids: List<Text> }
  where player_ids.size <= max_players
