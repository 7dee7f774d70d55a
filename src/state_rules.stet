// The rules that `State.rules` puts every change to games and moves through, by subject.
//
// To add one, write its test of a row in game_rules.stet or round_rules.stet, give it a message
// here, and break it on purpose in state.tests. `keeps_rule` checks it on each save, and the line
// after has `stet prove` show that no mutation or job can break it. Don't move those two into a
// helper, or a failed proof won't say which rule it's about.
part of state

import server/saved_state { Tx }
import ./game { max_games_a_day }
import ./game_rules
import ./round_rules

fn keep_hosting_rules(before: State, after: State, edit tx: Tx) {
  var kept = tx.keeps_rule(
    "only its host opens, sets up, starts or cancels a game",
    all_games(before, after, (was, now) => game_rules.is_host_in_charge(was, now, tx.user_id)),
  )
  proved require kept

  kept =
    tx.keeps_rule("nobody opens too many games in a day", is_within_limit(before, after, tx.now))
  proved require kept

  kept = tx.keeps_rule(
    "a game leads only to a rematch that one of its players opened",
    are_rematches_fair(before, after, tx.user_id),
  )
  proved require kept
}

fn keep_seat_rules(before: State, after: State, edit tx: Tx) {
  var kept = tx.keeps_rule(
    "only you can take a seat in your name",
    all_games(before, after, (was, now) => game_rules.is_seated_willingly(was, now, tx.user_id)),
  )
  proved require kept

  kept = tx.keeps_rule(
    "only the host removes someone else",
    all_games(before, after, (was, now) => game_rules.is_unseated_fairly(was, now, tx.user_id)),
  )
  proved require kept

  kept = tx.keeps_rule(
    "a person who was removed never sits in that game again",
    all_games(before, after, (was, now) => game_rules.keeps_removed_out(was, now, tx.user_id)),
  )
  proved require kept

  kept = tx.keeps_rule(
    "only a person whom the host removes is kept out",
    all_games(before, after, (was, now) => game_rules.is_barred_fairly(was, now, tx.user_id)),
  )
  proved require kept

  kept = tx.keeps_rule(
    "the host has a seat, and no person has two",
    all_games(before, after, game_rules.keeps_seats_sound),
  )
  proved require kept

  kept = tx.keeps_rule(
    "a new seat's name is unlike the others, and never changes",
    all_games(before, after, game_rules.keeps_names_apart),
  )
  proved require kept

  kept = tx.keeps_rule(
    "a game that has started keeps its players, its length and its clock",
    all_games(before, after, game_rules.stays_as_started),
  )
  proved require kept
}

fn keep_away_rules(before: State, after: State, edit tx: Tx) {
  var kept = tx.keeps_rule(
    "nobody else sends you away, or brings you back",
    all_games(before, after, (was, now) => game_rules.is_away_fairly(was, now, tx.user_id)),
  )
  proved require kept

  kept = tx.keeps_rule(
    "a stand-in moves only for someone who is away, is marked, and never starts a clock",
    all_tongues(before, after, (code, was, now) => {
      round_rules.stands_in_fairly(
        was,
        now,
        before.games.get(code),
        after.games.get(code),
        tx.user_id,
      )
    }),
  )
  proved require kept
}

fn keep_move_rules(before: State, after: State, edit tx: Tx) {
  var kept = tx.keeps_rule(
    "a move is never changed or taken back",
    all_tongues(before, after, (_, was, now) => round_rules.keeps_moves(was, now)),
  )
  proved require kept

  kept = tx.keeps_rule(
    "you make only your own move, in the open round, and it pops in time",
    all_tongues(before, after, (code, was, now) => {
      round_rules.adds_fair_moves(was, now, before.games.get(code), tx.user_id, tx.now)
    }),
  )
  proved require kept

  kept = tx.keeps_rule(
    "a round pops only when it's due, and its totals are true and final",
    after.games.all_changes(before.games, (code, was, now) => {
      round_rules.pops_truly(was, now, after.secret_moves(code), tx.now)
    }),
  )
  proved require kept

  kept = tx.keeps_rule(
    "a round's clock gives the full time, and is never moved",
    all_games(before, after, (was, now) => round_rules.keeps_clock(was, now, tx.now)),
  )
  proved require kept
}

// Whether each game that has changed passes `rule`, which is given it as it was and as it now is.
fn all_games(before: State, after: State, rule: fn(Game?, Game?) -> Bool) -> Bool {
  after.games.all_changes(before.games, (_, was, now) => rule(was, now))
}

// The same for each game's moves. `rule` is given the game's code first.
fn all_tongues(before: State, after: State, rule: fn(Str, [Move], [Move]) -> Bool) -> Bool {
  after.tongues.all_changes(
    before.tongues,
    (code, was, now) => rule(code, moves_in(was), moves_in(now)),
  )
}

// A false date would get round the daily limit.
fn is_within_limit(before: State, after: State, time: Moment) -> Bool {
  all_games(before, after, (was, now) => now is none or now?.opened == (was?.opened else time))
    and after.games.all_new_values(
      before.games,
      it => it.host_and_day(),
      key => after.games.count_by(it => it.host_and_day, key) <= max_games_a_day,
    )
}

// No new game may take the code of a rematch that was cancelled.
fn are_rematches_fair(before: State, after: State, user_id: Str) -> Bool {
  after.games.all_changes(before.games, (code, was, now) => {
    game_rules.is_rematched_fairly(was, now, new_rematch(before, after, now), user_id)
      and (was is not none or before.games.count_by(it => it.rematch, code) == 0)
  })
}

// Returns `game`'s rematch, if it was opened by the change from `before` to `after`.
fn new_rematch(before: State, after: State, game: Game?) -> Game? {
  code = try game?.rematch_code
  if before.games.has(code) { none } else { after.games.get(code) }
}
