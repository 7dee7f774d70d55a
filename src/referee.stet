// The referee takes each move, and pops the round once they're all in or time is up. It reads
// everyone's secrets, so its entry points return nothing, and all that it tells the players is in
// the saved Game. announcements.stet says just what that may be.
//
// A move is "automatic" if a robot makes it, or a stand-in for someone who is away.
import calls
import random { Rng }
import server/jobs
import server/private_rows { Private }
import server/saved_state { Tx }
import ../share/candy { Move, grains_left, has_moved }
import ../share/scoring
import ./agreement { movers_in }
import ./announcements { shows_lock, shows_step_away, shows_time_up, with_automatic_locks }
import ./chance
import ./game { Game, is_robot }
import ./hint
import ./robots
import ./round_rules { pops_truly }
import ./state { State, database }
import ./tongue { Tongue }

// Saves a person's move, with the automatic moves that go along with it. play.lock_in says what
// these claims come to.
pub fn lock_in(edit db: State, edit tx: Tx, code: Str, take saved: Game, move: Move) {
  spec before = old saved
  spec earlier = (old db).secret_moves(code)
  spec now = (old tx).now
  claim if check_move(before, own_moves(earlier, move.player_id), move, now) fails refusal {
    fails refusal
  } else {
    succeeds
  }

  claim if succeeds {
    is_fair_turn(before, earlier + [move], db.games.row(code), db.secret_moves(code), now)
  }

  claim if succeeds and agreement.holds(before, earlier) and before.has_player(move.player_id) {
    is_sound_turn(before, earlier + [move], db.games.row(code), db.secret_moves(code))
  }

  claim if succeeds and agreement.holds(before, earlier) {
    db.games.row(code) is some(after) and shows_lock(before, after, move.player_id, now)
  }

  var game = saved, moves = db.secret_moves(code)
  check_move(game, own_moves(moves, move.player_id), move, tx.now)
  var rng = chance.new_rng(edit tx)
  moves.push(move)

  // The automatic moves' predictions rest on the earlier totals, which this move leaves true.
  proof agreement.past_stays_true(game, earlier, moves)
  add_automatic_moves(game, edit moves, edit rng, tx.now)

  // They're still true, as `announce` needs for the game to agree with its moves.
  proof agreement.past_stays_true(game, earlier, moves)

  // The person's move is still there, so the round has a move and its clock should run.
  prove moves[earlier.size] == move

  // The locks that are about to be announced are those that `shows_lock` asks for.
  prove movers_in(moves, game.round()) == with_automatic_locks(
    movers_in(earlier, game.round()) + [move.player_id],
    game.seats,
    game.away_ids,
  )
  announce(edit game, moves, tx.now)
  spec all_moves = moves
  db.tongues.put(code, Private<Tongue>(code, moves))
  db.games.put(code, game)

  // The claims are about the moves as they're read back from the store.
  prove identical(db.secret_moves(code), all_moves)
}

// Saves a game that someone has just stepped away from. If the clock is running, their stand-in
// locks in, unless they've moved. play.step_away says what these claims come to.
pub fn step_away(edit db: State, edit tx: Tx, code: Str, take saved: Game) {
  proved require saved.is_started and not saved.is_over()

  spec before = old saved
  spec earlier = (old db).secret_moves(code)
  spec now = (old tx).now
  claim succeeds
  claim is_fair_turn(before, earlier, db.games.row(code), db.secret_moves(code), now)
  claim if agreement.holds(before, earlier) {
    is_sound_turn(before, earlier, db.games.row(code), db.secret_moves(code))
  }

  claim if agreement.holds(before, earlier) {
    db.games.row(code) is some(after) and shows_step_away(before, after, now)
  }

  var game = saved
  if game.deadline is not none and not game.is_out_of_time(tx.now) {
    var moves = db.secret_moves(code), rng = chance.new_rng(edit tx)
    add_automatic_moves(game, edit moves, edit rng, tx.now)

    // The earlier totals are still true, as `announce` needs for the game to agree with its moves.
    proof agreement.past_stays_true(game, earlier, moves)
    announce(edit game, moves, tx.now)
    db.tongues.put(code, Private<Tongue>(code, moves))
  }

  db.games.put(code, game)
}

// What both `lock_in` and `step_away` promise of the game `after` and the `moves` that they save.
// `made` is the moves before the automatic ones, so it ends with the person's if they've sent one.
spec fn is_fair_turn(before: Game, made: [Move], after: Game?, moves: [Move], now: Moment) -> Bool {
  only_automatic_moves_follow(before, made, moves)
    and are_as_chosen(before, moves[made.size..])
    and pops_truly(before, after, moves, now)
}

// What else they both promise, if the game agreed with its moves beforehand.
spec fn is_sound_turn(before: Game, made: [Move], after: Game?, moves: [Move]) -> Bool {
  agreement.holds(after, moves) and none_is_faint(before, made, moves[made.size..])
}

// Pops each round whose clock runs out, for as long as the server runs.
pub fn watch_clocks() {
  jobs.when_due(database, db => db.games.times(it => it.deadline), call_time)
}

fn call_time(edit db: State, edit tx: Tx, code: Str) {
  claim if (old db).games.row(code) is some(before) {
    db.games.row(code) is some(after)
      and if before.is_out_of_time(tx.now) {
        shows_time_up(before, after)
      } else {
        identical(after, before)
      }
  }

  claim if agreement.holds((old db).games.row(code), db.secret_moves(code)) {
    agreement.holds(db.games.row(code), db.secret_moves(code))
  }

  claim db.games.differs_only_at((old db).games, code) or identical(db.games, (old db).games)
  claim identical(db, State { ..old db, games: db.games })

  var game = db.games.get(code) else panic("a game that's due is there")
  if not game.is_out_of_time(tx.now) { return }
  pop_round(edit game, db.secret_moves(code))
  gone_ids = game.seats
    .map(seat => seat.player_id)
    .filter(id => not is_robot(id) and not game.away_ids.has(id) and game.has_missed_twice(id))
  game.away_ids.extend(gone_ids)
  db.games.put(code, game)
}

// Brings the game up to date, after moves have been added in its open round.
fn announce(edit game: Game, moves: [Move], now: Moment) {
  claim if agreement.has_true_past(old game, moves)
      and moves.any(it => it.round == (old game).round()) {
    agreement.holds(game, moves)
  }

  claim pops_truly(old game, game, moves, now)
  claim announcements.shows_locks(old game, game, movers_in(moves, (old game).round()), now)

  round = game.round()

  // The code asks who has moved, and `shows_locks` asks who is listed as locked in.
  prove every seat in game.seats {
    has_moved(moves, seat.player_id, round) == movers_in(moves, round).has(seat.player_id)
  }

  game.locked_ids = moves.filter(it => it.round == round).map(it => it.player_id)
  if game.deadline is none { game.deadline = now + game.setup.pace.time_to_move }
  if game.seats.all(seat => has_moved(moves, seat.player_id, round)) { pop_round(edit game, moves) }
}

// Whether `moves` is `earlier`, and then just automatic moves that fit the open round.
pub spec fn only_automatic_moves_follow(game: Game, earlier: [Move], moves: [Move]) -> Bool {
  earlier.size <= moves.size
    and moves[..earlier.size] == earlier
    and every added in moves[earlier.size..] {
      (is_robot(added.player_id) or game.away_ids.has(added.player_id))
        and added.by_stand_in == not is_robot(added.player_id)
        and added.round == game.round()
        and agreement.fits(game, added)
    }
}

// Whether each of these automatic moves is just as it was chosen, with no second try.
spec fn are_as_chosen(game: Game, added: [Move]) -> Bool {
  every move in added { robots.choose_move(game: game) returned move }
    and robots.choose_move.calls.size == added.size
}

// Whether none of these predictions would be faint for a person who made that move after `earlier`.
spec fn none_is_faint(game: Game, earlier: [Move], added: [Move]) -> Bool {
  every move in added {
    move.prediction >= hint.least_possible(
      game,
      earlier.filter(it => it.player_id == move.player_id),
      move.timers,
    )
  }
}

// Robots and stand-ins move along with the first person, so that they never start the clock.
fn add_automatic_moves(game: Game, edit moves: List<Move>, edit rng: Rng, now: Moment) {
  // An automatic move is always legal. If it were refused, the person would be told why.
  claim if game.is_started and not game.is_over() and not game.is_out_of_time(now) { succeeds }

  claim if succeeds { only_automatic_moves_follow(game, old moves, moves) }
  claim if succeeds and agreement.has_true_past(game, old moves) {
    none_is_faint(game, old moves, moves[(old moves).size..])
  }

  claim if succeeds { are_as_chosen(game, moves[(old moves).size..]) }
  claim if succeeds {
    movers_in(moves, game.round())
      == with_automatic_locks(movers_in(old moves, game.round()), game.seats, game.away_ids)
  }

  for done, seat in game.seats {
    invariant movers_in(moves, game.round())
      == with_automatic_locks(movers_in(old moves, game.round()), game.seats[..done], game.away_ids)
    invariant only_automatic_moves_follow(game, old moves, moves)
    invariant if agreement.has_true_past(game, old moves) {
      none_is_faint(game, old moves, moves[(old moves).size..])
    }

    invariant are_as_chosen(game, moves[(old moves).size..])

    id = seat.player_id
    if not (is_robot(id) or game.away_ids.has(id)) or has_moved(moves, id, game.round()) {
      continue
    }

    own = own_moves(moves, id)

    // This loop has added none of this seat's moves, so they're those that `none_is_faint` goes by.
    prove every added in moves[(old moves).size..] { added.player_id != id }
    prove own == (old moves).filter(it => it.player_id == id)
    move = robots.choose_move(game, id, own, edit rng)

    // `choose_move` only promises a number that isn't faint if there is one.
    proof hint.some_number_is_not_faint(game, old moves, own, move)
    check_move(game, own, move, now)

    // This seat's lock comes next, as in `with_automatic_locks`.
    prove movers_in(moves + [move], game.round()) == movers_in(moves, game.round()) + [id]
    moves.push(move)
  }
}

fn pop_round(edit game: Game, moves: [Move]) {
  game.tallies.push(scoring.tally(moves, game.round()))
  game.locked_ids.clear()
  game.deadline = none
}

pub spec fn is_legal(game: Game, moves: [Move], move: Move, now: Moment) -> Bool {
  game.is_started
    and move.round == game.tallies.size + 1
    and move.round <= game.setup.rounds
    and not (game.deadline is some(deadline) and deadline <= now)
    and not has_moved(moves, move.player_id, move.round)
    and candy.grains_planted_by(moves, move.player_id) + move.timers.size <= 12
    and move.is_spent_by(game.setup.rounds)
    and move.prediction <= game.most_that_could_pop()
}

fn own_moves(moves: [Move], player_id: Str) -> List<Move> {
  moves.filter(move => move.player_id == player_id)
}

// This is given only the mover's own moves, so that a refusal can't tell of anyone else's.
fn check_move(game: Game, moves: [Move], move: Move, now: Moment) {
  claim succeeds == is_legal(game, moves, move, now)

  if not game.is_started { fail calls.invalid("This game hasn't started yet.") }
  if move.round < game.round() { fail calls.invalid("Round {move.round} has already popped.") }
  if game.is_over() { fail calls.invalid("This game is over.") }
  if move.round > game.round() { fail calls.invalid("Round {move.round} hasn't begun yet.") }
  if has_moved(moves, move.player_id, move.round) {
    is_stand_ins = moves.any(it => it.round == move.round and it.by_stand_in)
    who: Str = if is_stand_ins { "Your stand-in has" } else { "You've" }
    fail calls.invalid("{who} already locked in for this round, and that can't be changed.")
  }

  if game.is_out_of_time(now) { fail calls.invalid("Time ran out for round {move.round}.") }

  left = grains_left(moves, move.player_id)
  if move.timers.size > left {
    fail calls.invalid("Your packet has {left.with_noun("grain", "grains")} left.")
  }

  if not move.is_spent_by(game.setup.rounds) {
    fail calls.invalid("Every grain has to pop by round {game.setup.rounds}, which is the last.")
  }

  most = game.most_that_could_pop()
  if move.prediction > most {
    fail calls.invalid("At most {most} grains could pop this round.")
  }
}
