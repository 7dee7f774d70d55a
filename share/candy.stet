// Grains of candy, their timers, and the moves that put them on the tongue. The rules about saved
// data use these helpers as well as the code does, so each has a claim of its own. Those spell out
// the brief's numbers, so that a slip in a constant can't change them too.
import ./setup { max_players, max_rounds }

pub const packet_size = 12
pub const max_per_round = 3

// `delay` is how many rounds a grain waits on the tongue.
pub table Timer | delay: Int {
  now           | 0
  next_round    | 1
  round_after   | 2
}

pub type RoundNumber = Int where 1 <= it <= max_rounds, "There's no such round."

// No count of grains can be more than all the packets hold.
pub type Count = Int where 0 <= it <= packet_size * max_players

// Each timer stands for one grain.
pub type Timers = List<Timer> where it.size <= max_per_round, "Plant up to three grains in a round."

// A round can pop what every player planted in it and in the two before.
pub type Prediction = Int
  where 0 <= it <= 3 * max_per_round * max_players, "Predict a number of grains that could pop."

pub data Move {
  player_id: Text,
  round: RoundNumber,
  timers: Timers,
  prediction: Prediction,
  by_stand_in: Bool = false,
}

pub fn Timer.pops_in(self, planted_in: RoundNumber) -> Int {
  claim if self is :now { result == planted_in }
  claim if self is :next_round { result == planted_in + 1 }
  claim if self is :round_after { result == planted_in + 2 }

  planted_in + @delay
}

// Whether all of this move's grains pop by the end of that round.
pub fn Move.is_spent_by(self, round: Int) -> Bool {
  claim result == every timer in @timers { @round + timer.delay <= round }

  @timers.all(timer => timer.pops_in(@round) <= round)
}

pub fn planted_in(moves: [Move], round: Int) -> Int {
  moves.sum(move => if move.round == round { move.timers.size } else { 0 })
}

pub fn popping_in(moves: [Move], round: Int) -> Int {
  moves.sum(move => move.timers.count(timer => timer.pops_in(move.round) == round))
}

pub spec fn grains_planted_by(moves: [Move], player_id: Str) -> Int {
  moves.sum(move => move.timers.count(_ => move.player_id == player_id))
}

pub fn grains_left(moves: [Move], player_id: Str) -> Int {
  claim result == 12 - grains_planted_by(moves, player_id)
  claim never panics

  packet_size - moves.sum(move => if move.player_id == player_id { move.timers.size } else { 0 })
}

pub fn has_moved(moves: [Move], player_id: Str, round: Int) -> Bool {
  claim result == any move in moves { (move.player_id, move.round) == (player_id, round) }

  moves.any(move => move.player_id == player_id and move.round == round)
}
