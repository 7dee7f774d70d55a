// What a player can work out about the open round, from the totals and their own moves.
part true_hint

import ../share/candy { Move, Timer }
import ../share/scoring
import ./game { Game }

// How many of your own grains pop in the open round, if you plant `timers` in it.
pub fn own_share(game: Game, own_moves: [Move], timers: [Timer]) -> Int {
  candy.popping_in(own_moves, game.round()) + timers.count(timer => timer is :now)
}

// What's fizzing, less your share of it. The open round's grains aren't in any total yet.
pub fn rivals_fizzing(game: Game, own_moves: [Move]) -> Int {
  round = game.round()
  scoring.fizzing(game.tallies) - own_moves.sum(move => {
    move.timers.count(timer => move.round < round <= timer.pops_in(move.round))
  })
}

// This goes by the totals, since counting the rivals' grains would give their timers away. Only
// those that were added in the latest round can wait any longer, and none outlasts the game.
pub fn rivals_sure_to_pop(game: Game, own_moves: [Move]) -> Int {
  claim never panics

  latest = game.tallies.last() else return 0
  fizzing = rivals_fizzing(game, own_moves)
  if game.round() == game.setup.rounds { return fizzing }
  rivals_added = latest.added - candy.planted_in(own_moves, game.tallies.size)
  max(0, fizzing - rivals_added)
}

// The lowest prediction that isn't faint for whoever plants `timers`. That's their own share of the
// open round, and the rivals' grains that are sure to pop in it.
pub spec fn least_possible(game: Game, own_moves: [Move], timers: [Timer]) -> Int {
  scoring.true_popped(own_moves, game.round())
    + timers.count(timer => timer is :now)
    + rivals_sure_to_pop(game, own_moves)
}
