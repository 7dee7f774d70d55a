// Proofs that what a player works out from the totals is true of the moves that were made.
part of hint

import ../share/candy { has_moved }
import ../share/scoring { true_added, true_popped }
import ./agreement
import ./grains_add_up { waiting_after }

// How many of your rivals' grains were on the tongue as `round` opened, to pop `delay` rounds
// later.
pub spec fn rivals_due(moves: [Move], your_id: Str, round: Int, delay: Int) -> Int {
  moves.sum(move => move.timers.count(timer => {
    move.player_id != your_id and move.round < round and move.round + timer.delay == round + delay
  }))
}

// How many grains your rivals planted in `round` with that timer.
pub spec fn rivals_planted(moves: [Move], your_id: Str, round: Int, timer: Timer) -> Int {
  moves.sum(move => move.timers.count(it => {
    move.player_id != your_id and move.round == round and it == timer
  }))
}

// `hint_is_true` in true_board.stet says what this comes to on a board.
pub proof fn follows_from_totals(game: Game, moves: [Move], your_id: Str, own: [Move]) {
  require agreement.has_true_past(game, moves)
  require own == moves.filter(move => move.player_id == your_id)

  spec round = game.tallies.size + 1
  spec due = rivals_due(moves, your_id, round, 0)
  spec later = rivals_due(moves, your_id, round, 1)
  spec waited = rivals_planted(moves, your_id, round - 2, :round_after)
  spec decoys = rivals_planted(moves, your_id, round - 1, :now)

  claim if rivals_fizzing(game, own) returns fizzing { fizzing == due + later }
  claim if rivals_sure_to_pop(game, own) returns sure {
    0 <= sure <= due
      and sure == if round == game.setup.rounds { due + later } else { max(0, waited - decoys) }
  }

  grains_add_up.fizzing_is_what_waits(game.tallies, moves)
  rivals_share_of_totals(moves, your_id, round)
  prove own.sum(move => {
    move.timers.count(timer => move.round < round <= timer.pops_in(move.round))
  }) == waiting_after(own, round - 1)

  prove candy.planted_in(own, round - 1) == true_added(own, round - 1)
  prove every move in moves { move.is_spent_by(game.setup.rounds) }
}

// Whatever someone who is still to move plants, they may predict a number that isn't faint.
pub proof fn some_number_is_not_faint(game: Game, moves: [Move], own: [Move], move: Move) {
  require own == moves.filter(it => it.player_id == move.player_id)
  require game.has_player(move.player_id) and not has_moved(moves, move.player_id, game.round())
  claim if agreement.has_true_past(game, moves) {
    least_possible(game, own, move.timers) <= game.most_that_could_pop()
  }

  if not agreement.has_true_past(game, moves) { return }
  round = game.round()
  follows_from_totals(game, moves, move.player_id, own)
  rivals_share_of_totals(moves, move.player_id, round)
  grains_add_up.fizzing_is_what_waits(game.tallies, moves)
  prove every it in own { it.round < round }
  prove true_popped(own, round) <= waiting_after(own, round - 1)
}

// Your rivals' part of the totals before `round`, grain by grain.
proof fn rivals_share_of_totals(moves: [Move], your_id: Str, round: Int) {
  spec own = moves.filter(move => move.player_id == your_id)
  spec due = rivals_due(moves, your_id, round, 0)
  spec later = rivals_due(moves, your_id, round, 1)
  spec waited = rivals_planted(moves, your_id, round - 2, :round_after)
  spec decoys = rivals_planted(moves, your_id, round - 1, :now)

  claim waiting_after(moves, round - 1) - waiting_after(own, round - 1) == due + later
  claim true_added(moves, round - 1) - true_added(own, round - 1) == due + later - waited + decoys
  claim waited <= due
  claim if every move in moves { move.is_spent_by(round) } { later == 0 }

  if moves.size == 0 { return }
  rivals_share_of_totals(moves[..moves.size - 1], your_id, round)
}
