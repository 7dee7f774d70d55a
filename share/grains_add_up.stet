// Proofs that the rounds' totals account for every grain, exactly once.
import ./candy { Move }
import ./scoring { Tally, true_added, true_popped }

// The grains that have been planted by the end of `round`, and have yet to pop.
spec fn waiting_after(moves: [Move], round: Int) -> Int {
  moves.sum(move => if move.round <= round {
    move.timers.count(timer => timer.pops_in(move.round) > round)
  } else {
    0
  })
}

spec fn are_tallies_of(tallies: [Tally], moves: [Move]) -> Bool {
  every i in 0..tallies.size {
    tallies[i].added == true_added(moves, i + 1) and tallies[i].popped == true_popped(moves, i + 1)
  }
}

// What's been added, less what has popped, is just the grains whose round hasn't come.
pub proof fn fizzing_is_what_waits(tallies: [Tally], moves: [Move]) {
  require are_tallies_of(tallies, moves)
  claim scoring.fizzing(tallies) == waiting_after(moves, tallies.size)

  if tallies.size == 0 { return }
  fizzing_is_what_waits(tallies[..tallies.size - 1], moves)
  one_round(moves, tallies.size)
}

// When no timer outlasts the game, as many grains have popped by its end as were planted.
pub proof fn nothing_is_left_over(tallies: [Tally], moves: [Move]) {
  require are_tallies_of(tallies, moves)
  require every move in moves { move.is_spent_by(tallies.size) }
  claim scoring.fizzing(tallies) == 0

  fizzing_is_what_waits(tallies, moves)
}

// So a round's totals stay true as the game goes on.
pub proof fn later_move_changes_no_total(before: [Move], later: Move, after: [Move], round: Int) {
  require after == before + [later] and later.round > round
  claim true_added(after, round) == true_added(before, round)
  claim true_popped(after, round) == true_popped(before, round)
}

// However much was predicted, a round that anyone played has a winner.
pub proof fn somebody_scores(round: Tally) {
  require not round.guesses.is_empty()
  claim any guess in round.guesses { round.gives_point_to(guess.player_id) }

  closest = round.guesses.min_by(guess => round.miss(guess)) else return
  prove round.gives_point_to(closest.player_id)
}

proof fn one_round(moves: [Move], round: Int) {
  claim waiting_after(moves, round)
    == waiting_after(moves, round - 1) + true_added(moves, round) - true_popped(moves, round)
}
