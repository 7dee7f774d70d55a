// Proofs that the rounds' totals account for every grain, exactly once.
import ../share/candy { Move }
import ../share/scoring { Tally, true_added, true_popped }
import ./game { Game }
import ./round_rules

// The grains that have been planted by the end of `round`, and have yet to pop.
pub spec fn waiting_after(moves: [Move], round: Int) -> Int {
  moves.sum(move => if move.round <= round {
    move.timers.count(timer => timer.pops_in(move.round) > round)
  } else {
    0
  })
}

spec fn are_tallies_of(tallies: [Tally], moves: [Move]) -> Bool {
  every i in 0..tallies.size {
    tallies[i].added == true_added(moves, i + 1) and tallies[i].popped == true_popped(moves, i + 1)
  }
}

// What's been added, less what has popped, is just the grains whose round hasn't come.
pub proof fn fizzing_is_what_waits(tallies: [Tally], moves: [Move]) {
  require are_tallies_of(tallies, moves)
  claim scoring.fizzing(tallies) == waiting_after(moves, tallies.size)

  if tallies.size == 0 { return }
  fizzing_is_what_waits(tallies[..tallies.size - 1], moves)
  one_round(moves, tallies.size)
}

// When no timer outlasts the game, as many grains have popped by its end as were planted.
pub proof fn nothing_is_left_over(tallies: [Tally], moves: [Move]) {
  require are_tallies_of(tallies, moves)
  require every move in moves { move.is_spent_by(tallies.size) }
  claim scoring.fizzing(tallies) == 0

  fizzing_is_what_waits(tallies, moves)
}

// If a game's totals are the true counts of its moves, then they still are after any change that
// `State.rules` allows. They start out true, since a new game has no totals.
pub proof fn totals_stay_true(
  before: Game,
  old_moves: [Move],
  after: Game,
  moves: [Move],
  user_id: Str,
  time: Moment,
) {
  require are_tallies_of(before.tallies, old_moves)
  require round_rules.keeps_moves(old_moves, moves)
  require round_rules.adds_fair_moves(old_moves, moves, before, user_id, time)
  require round_rules.pops_truly(before, after, moves, time)
  claim are_tallies_of(after.tallies, moves)

  prove every i in 0..before.tallies.size {
    true_added(moves, i + 1) == true_added(old_moves, i + 1)
      and true_popped(moves, i + 1) == true_popped(old_moves, i + 1)
  }
}

proof fn one_round(moves: [Move], round: Int) {
  claim waiting_after(moves, round)
    == waiting_after(moves, round - 1) + true_added(moves, round) - true_popped(moves, round)
}
