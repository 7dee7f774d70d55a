// Proofs that the rounds' totals account for every grain, exactly once.
import ../share/candy { Move }
import ../share/scoring { Tally, true_added, true_popped }

// The grains that have been planted by the end of `round`, and have yet to pop.
pub spec fn waiting_after(moves: [Move], round: Int) -> Int {
  moves.sum(move => if move.round <= round {
    move.timers.count(timer => timer.pops_in(move.round) > round)
  } else {
    0
  })
}

spec fn are_tallies_of(tallies: [Tally], moves: [Move]) -> Bool {
  every i in 0..tallies.size {
    tallies[i].added == true_added(moves, i + 1) and tallies[i].popped == true_popped(moves, i + 1)
  }
}

// What's been added, less what has popped, is just the grains whose round hasn't come.
pub proof fn fizzing_is_what_waits(tallies: [Tally], moves: [Move]) {
  require are_tallies_of(tallies, moves)
  claim scoring.fizzing(tallies) == waiting_after(moves, tallies.size)

  if tallies.size == 0 { return }
  fizzing_is_what_waits(tallies[..tallies.size - 1], moves)
  one_round(moves, tallies.size)
}

proof fn one_round(moves: [Move], round: Int) {
  claim waiting_after(moves, round)
    == waiting_after(moves, round - 1) + true_added(moves, round) - true_popped(moves, round)
}
