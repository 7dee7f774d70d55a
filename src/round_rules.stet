// How a game's moves and totals may change. `State.rules` asks these about every change.
import ../share/candy { Move, has_moved }
import ../share/scoring
import ./game { Game, is_robot }

pub fn keeps_moves(before: [Move], after: [Move]) -> Bool {
  before.size <= after.size and after[..before.size] == before
}

// Whether each move that has been added is `user_id`'s own, a robot's or a stand-in's, and fits
// the game as it was.
pub fn adds_fair_moves(
  before: [Move],
  after: [Move],
  was: Game?,
  user_id: Str,
  time: Moment,
) -> Bool {
  if after.size <= before.size { return true }
  game = was else return false
  after[before.size..].all(move => {
    game.is_started
      and not game.is_out_of_time(time)
      and (move.player_id == user_id or is_robot(move.player_id) or move.by_stand_in)
      and game.has_player(move.player_id)
      and move.round == game.round()
      and move.round <= game.setup.rounds
      and move.is_spent_by(game.setup.rounds)
  })
}

// Whether just the moves that have been added for people who are away are marked as a stand-in's,
// and those came with the clock running, or along with `user_id`'s own.
pub fn stands_in_fairly(
  before: [Move],
  after: [Move],
  was: Game?,
  now: Game?,
  user_id: Str,
) -> Bool {
  if after.size <= before.size { return true }
  game = now else return false
  added = after[before.size..]
  is_under_way = was?.deadline is not none
    or added.any(move => move.player_id == user_id and not move.by_stand_in)
  added.all(move => {
    move.by_stand_in == (game.away_ids.has(move.player_id) and not is_robot(move.player_id))
      and (is_under_way or not move.by_stand_in)
  })
}

// Whether the totals are as they were, or else have gained the true ones for a round that was due.
pub fn pops_truly(was: Game?, now: Game?, moves: [Move], time: Moment) -> Bool {
  after = now else return true
  before = was else return after.tallies.is_empty()
  if after.tallies == before.tallies { return true }
  round = before.round()
  are_all_in = before.seats.all(seat => has_moved(moves, seat.player_id, round))
  (are_all_in or before.is_out_of_time(time))
    and after.tallies == before.tallies + [scoring.tally(moves, round)]
}

pub fn keeps_clock(was: Game?, now: Game?, time: Moment) -> Bool {
  after = now else return true
  before = was else return after.deadline is none
  if after.tallies != before.tallies { return after.deadline is none }
  after.deadline == before.deadline
    or (before.deadline is none and after.deadline == time + before.setup.pace.time_to_move)
}
