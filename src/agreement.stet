// How a game's public half has to agree with its moves. `State.is_valid` says this of every game.
import ../share/candy { Move, has_moved }
import ../share/scoring { Guess, Tally, true_added, true_guesses, true_popped }
import ./game { Game }

pub spec fn holds(saved: Game?, moves: [Move]) -> Bool {
  opaque

  game = saved else return moves.is_empty()
  has_true_past(game, moves)
    and game.locked_ids == movers_in(moves, game.round())
    and has_true_clock(game, moves)
    and waits_for_someone(game, moves)
}

pub spec fn has_true_past(game: Game, moves: [Move]) -> Bool {
  every move in moves { fits(game, move) }
    and every i in 0..game.tallies.size { is_tally_of(game.tallies[i], moves, i + 1) }
}

pub spec fn is_tally_of(tally: Tally, moves: [Move], round: Int) -> Bool {
  tally.added == true_added(moves, round)
    and tally.popped == true_popped(moves, round)
    and tally.guesses == true_guesses(moves, round)
}

// Who has moved in a round, in the order that they did.
pub spec fn movers_in(moves: [Move], round: Int) -> [Text] {
  moves.filter(move => move.round == round).map(move => move.player_id)
}

pub fn fits(game: Game, move: Move) -> Bool {
  game.is_started
    and game.has_player(move.player_id)
    and move.round <= min(game.round(), game.setup.rounds)
    and move.is_spent_by(game.setup.rounds)
}

// The clock runs exactly when someone has moved in the open round.
fn has_true_clock(game: Game, moves: [Move]) -> Bool {
  (game.deadline is not none) == moves.any(move => move.round == game.round())
}

// A round doesn't stay open once everyone has locked in.
fn waits_for_someone(game: Game, moves: [Move]) -> Bool {
  not game.is_started or game.seats.any(seat => not has_moved(moves, seat.player_id, game.round()))
}

// `State.invariants` runs this on the saved rows.
pub fn is_kept(saved: Game?, moves: [Move]) -> Bool {
  claim result == holds(saved, moves)

  game = saved else return moves.is_empty()
  moves.all(move => fits(game, move))
    and game.tallies == List.filled_by(game.tallies.size, i => scoring.tally(moves, i + 1))
    and game.locked_ids == moves.filter(it => it.round == game.round()).map(it => it.player_id)
    and has_true_clock(game, moves)
    and waits_for_someone(game, moves)
}

// Moves that are added in the open round change no earlier round's tally.
pub proof fn past_stays_true(game: Game, earlier: [Move], moves: [Move]) {
  require earlier.size <= moves.size and moves[..earlier.size] == earlier
  require every move in moves[earlier.size..] { move.round == game.round() }
  claim if has_true_past(game, earlier)
      and every move in moves[earlier.size..] { fits(game, move) } {
    has_true_past(game, moves)
  }

  prove every i in 0..game.tallies.size {
    true_added(moves, i + 1) == true_added(earlier, i + 1)
      and true_popped(moves, i + 1) == true_popped(earlier, i + 1)
      and true_guesses(moves, i + 1) == true_guesses(earlier, i + 1)
  }
}
