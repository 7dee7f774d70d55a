// What a round shows everyone once it has popped, and who gets its points.
import ./candy { Count, Move, Prediction }

pub data Guess { player_id: Text, prediction: Prediction, by_stand_in: Bool = false }

// The part of a move that's shown once its round has popped.
pub fn guess_of(move: Move) -> Guess {
  claim (result.player_id, result.prediction, result.by_stand_in)
    == (move.player_id, move.prediction, move.by_stand_in)

  Guess { player_id: move.player_id, prediction: move.prediction, by_stand_in: move.by_stand_in }
}

// Someone who missed the round has no guess.
pub data Tally { added: Count, popped: Count, guesses: List<Guess> }

pub spec fn true_added(moves: [Move], round: Int) -> Int {
  moves.sum(move => move.timers.count(_ => move.round == round))
}

pub spec fn true_popped(moves: [Move], round: Int) -> Int {
  moves.sum(move => move.timers.count(timer => move.round + timer.delay == round))
}

pub spec fn true_guesses(moves: [Move], round: Int) -> [Guess] {
  moves.filter(move => move.round == round).map(guess_of)
}

pub fn tally(moves: [Move], round: Int) -> Tally {
  claim result.added == true_added(moves, round) and result.popped == true_popped(moves, round)

  // The guesses are just the predictions that were made for this round.
  claim result.guesses == true_guesses(moves, round)
  claim every move in moves {
    if move.round == round { result.guesses.has(guess_of(move)) }
  }

  claim result.guesses.size == moves.count(move => move.round == round)

  Tally {
    added: candy.planted_in(moves, round),
    popped: candy.popping_in(moves, round),
    guesses: moves.filter(move => move.round == round).map(guess_of),
  }
}

pub fn Tally.miss(self, guess: Guess) -> Int { (guess.prediction - @popped).abs() }

pub fn Tally.gives_point_to(self, player_id: Str) -> Bool {
  // A player scores exactly when they made a prediction, and nobody's was nearer.
  claim result == any own in @guesses {
    own.player_id == player_id and every other in @guesses {
      (own.prediction - @popped).abs() <= (other.prediction - @popped).abs()
    }
  }

  least = @guesses.map(guess => @miss(guess)).min() else return false
  @guesses.any(guess => guess.player_id == player_id and @miss(guess) == least)
}

pub fn Tally.had_stand_in(self, player_id: Str) -> Bool {
  @guesses.any(guess => guess.player_id == player_id and guess.by_stand_in)
}

pub fn points(tallies: [Tally], player_id: Str) -> Int {
  tallies.count(round => round.gives_point_to(player_id))
}

// How many of those points their stand-in won.
pub fn stand_in_points(tallies: [Tally], player_id: Str) -> Int {
  claim 0 <= result <= points(tallies, player_id)

  tallies.count(round => round.gives_point_to(player_id) and round.had_stand_in(player_id))
}

// How many grains are on the tongue after these rounds.
pub fn fizzing(tallies: [Tally]) -> Int { tallies.sum(round => round.added - round.popped) }

// However far off the predictions are, a round that anyone played has a winner.
pub proof fn somebody_scores(round: Tally) {
  require not round.guesses.is_empty()
  claim any guess in round.guesses { round.gives_point_to(guess.player_id) }
}
