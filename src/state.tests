// These tests break each rule in `State.rules` and `State.invariants` on purpose. The mutations
// never do, so nothing else would notice if a rule were weakened or removed.
import ../share/candy { Timers }
import ../share/scoring { Tally }
import ../share/setup { Setup }
import ./game { Seat }
import ./sample_games { after_rounds, playing, waiting }

const game_disagrees = "a game agrees with its moves"
const moves_disagree = "moves agree with their game"

// Returns the first rule that a change breaks. `State.invariants` runs after all the others.
fn broken_rule(user_id: Str, before: State, after: State, role: Int = 0) -> Text? {
  var tx = saved_state.fake_tx(user_id, Moment.epoch(), role)
  saved_state.run_rules(before, after, edit tx)
  tx.broken_rule.map(error => "{error.text()}")
}

// This looks past the invariants. Most of the changes below would break one, which would hide the
// loss of the rule that's being tested.
fn is_allowed(user_id: Str, before: State, after: State, role: Int = 0) -> Bool {
  rule = broken_rule(user_id, before, after, role) else return true
  rule == game_disagrees or rule == moves_disagree
}

test "only staff can set someone else's name" {
  var named = State {}
  named.names.put("ann", "Ann")
  expect is_allowed("ann", State {}, named)
  expect not is_allowed("bo", State {}, named)
  expect is_allowed("bo", State {}, named, role: Role.staff.rank())
}

// Returns whether `user_id` may turn the game `was` into `now`.
fn may_change(user_id: Str, was: Game?, now: Game?) -> Bool {
  is_allowed(user_id, state_with(was), state_with(now))
}

fn state_with(saved: Game?, moves: [Move] = []) -> State {
  var state = State {}
  if saved is some(game) { state.games.put("ABC234", game) }
  if not moves.is_empty() {
    state.tongues.put("ABC234", Private<Tongue>("ABC234", moves))
  }

  state
}

test "only its host opens, sets up, starts or cancels a game" {
  (user_id, game) = (each("ann", "bo"), waiting(["ann", "bo"]))
  opened = Game { ..waiting([user_id]), host_id: "ann" }
  expect may_change(user_id, none, opened) == (user_id == "ann")
  longer = Game { ..game, setup: Setup { ..game.setup, rounds: 4 } }
  expect may_change(user_id, game, longer) == (user_id == "ann")
  expect may_change(user_id, game, playing(["ann", "bo"])) == (user_id == "ann")
  expect may_change(user_id, game, none) == (user_id == "ann")
  expect not may_change(user_id, game, Game { ..game, host_id: "bo" })
}

test "nobody opens too many games in a day, or gets round that with a false date" {
  (earlier, game) = (each(499, 500), waiting(["ann"]))
  var before = State {}
  for number in 0..earlier { before.games.put("{number}", game) }
  var after = copy before
  after.games.put("ABC234", game)
  expect is_allowed("ann", before, after) == (earlier == 499)

  misdated = Game { ..game, opened: Moment.epoch() + 24h }
  expect not may_change("ann", each(none, some(game)), misdated)
}

test "only you can take a seat in your name" {
  expect may_change("bo", waiting(["ann"]), waiting(["ann", "bo"]))
  expect not may_change("ann", each(none, some(waiting(["ann"]))), waiting(["ann", "bo"]))
}

test "only the host seats a robot, and it only moves in a game that it's in" {
  (user_id, with_robot) = (each("ann", "bo"), ["ann", "bo", "robot-Zap"])
  expect may_change(user_id, waiting(["ann", "bo"]), waiting(with_robot)) == (user_id == "ann")
  expect may_move(user_id, playing(with_robot), [], [move("robot-Zap")])
  expect not may_move(user_id, playing(["ann", "bo"]), [], [move("robot-Zap")])
}

fn barring(game: Game, removed_ids: List<Text>) -> Game { Game { ..game, removed_ids } }

test "only the host removes someone else" {
  (user_id, game) = (each("ann", "bo", "cy"), waiting(["ann", "bo", "cy"]))
  without_cy = barring(waiting(["ann", "bo"]), if user_id == "cy" { [] } else { ["cy"] })
  expect may_change(user_id, game, without_cy) == (user_id != "bo")
  expect may_change(user_id, waiting(["ann", "bo", "cy", "robot-Zap"]), game) == (user_id == "ann")
}

test "a person who was removed never sits in that game again" {
  (alone, both) = (waiting(["ann"]), waiting(["ann", "bo"]))
  expect may_change("ann", both, barring(alone, ["bo"]))
  expect not may_change("ann", both, alone)
  expect not may_change("bo", barring(alone, ["bo"]), each(both, barring(both, ["bo"])))
  expect not may_change("ann", barring(alone, ["bo"]), alone)
}

test "the rules stay quick in a game that very many people were removed from" {
  game = barring(waiting(["ann"]), List.filled_by(100_000, i => "guest{i}"))
  expect may_change("ann", game, barring(game, game.removed_ids + ["bo"]))
}

test "only a person whom the host removes is kept out" {
  (alone, both) = (waiting(["ann"]), waiting(["ann", "bo"]))
  expect not may_change("bo", both, barring(alone, ["bo"]))
  expect not may_change("bo", both, barring(both, ["cy"]))
  expect not may_change("ann", both, barring(both, ["bo"]))
  expect not may_change("ann", waiting(["ann", "robot-Zap"]), barring(alone, ["robot-Zap"]))
  expect not may_change("ann", none, barring(alone, ["bo"]))
}

test "the host has a seat, and no person has two" {
  game = waiting(["ann", "bo"])
  expect not may_change("ann", game, Game { ..waiting(["bo"]), host_id: "ann" })
  expect not may_change("bo", game, waiting(["ann", "bo", "bo"]))
  expect not may_change("ann", none, waiting(["ann", "ann"]))
}

// Ann hosts, and Bo and Cy have the next seats if there are names for them.
fn named(names: [Str]) -> Game {
  seats =
    List.filled_by(names.size, i => Seat { player_id: ["ann", "bo", "cy"][i], name: names[i] })
  Game { ..waiting(["ann"]), seats }
}

test "a new seat's name is unlike the others, and never changes" {
  expect may_change("bo", named(["Sam"]), named(["Sam", "Sam 2"]))
  expect not may_change("bo", named(["Sam"]), named(["Sam", each("Sam", "s am\u{200b}")]))
  expect not may_change("bo", named(["Sam", "Sam 2"]), named(["Sam", "Bo"]))
  expect may_change("cy", named(["Sam", "Sam"]), named(["Sam", "Sam", "Sam 2"]))

  robot = Seat { player_id: "robot-Zap", name: "ann" }
  with_namesake = Game { ..waiting(["ann"]), seats: waiting(["ann"]).seats + [robot] }
  expect not may_change("ann", each(none, some(waiting(["ann"]))), with_namesake)
}

test "a game that has started keeps its players, its length and its clock" {
  game = playing(["ann", "bo", "cy"])
  expect not may_change("di", game, playing(["ann", "bo", "cy", "di"]))
  expect not may_change("ann", game, playing(["ann", "bo"]))
  expect not may_change("ann", game, waiting(["ann", "bo", "cy"]))
  expect not may_change("ann", game, Game { ..game, setup: Setup { ..game.setup, rounds: 4 } })
  expect not may_change("ann", game, Game { ..game, setup: Setup { ..game.setup, pace: :slow } })
  expect not may_change("ann", game, none)
}

// The rematch's code is NEXT23.
fn with_next(game: Game, next: Game?) -> State {
  var state = state_with(game)
  if next is some(saved) { state.games.put("NEXT23", saved) }
  state
}

test "a game leads only to a rematch that one of its players opened" {
  unfinished = playing(["ann", "bo"])
  over = after_rounds(unfinished, [], 3)
  linked = Game { ..over, rematch_code: "NEXT23" }
  (bos, cys) = (waiting(["bo"]), waiting(["cy"]))
  expect is_allowed("bo", state_with(over), with_next(linked, bos))
  expect not is_allowed("cy", state_with(each(over, linked)), with_next(linked, cys))
  expect not is_allowed("bo", with_next(over, cys), with_next(linked, cys))
  expect not is_allowed("bo", state_with(over), with_next(linked, none))

  longer = Game { ..bos, setup: Setup { ..bos.setup, rounds: 4 } }
  expect not is_allowed("bo", state_with(over), with_next(linked, longer))

  early = Game { ..unfinished, rematch_code: "NEXT23" }
  expect not is_allowed("bo", state_with(unfinished), with_next(early, bos))
}

fn move(player_id: Str, round: Int = 1, timers: Timers = [:now]) -> Move {
  Move { player_id, round, timers, prediction: 1 }
}

// Returns whether `user_id` may turn a game's moves from `was` into `now`.
fn may_move(user_id: Str, game: Game, was: [Move], now: [Move]) -> Bool {
  is_allowed(user_id, state_with(game, was), state_with(game, now))
}

test "a move is never changed or taken back" {
  game = playing(["ann", "bo"])
  expect not may_move("ann", game, [move("ann")], [])
  expect not may_move("ann", game, [move("ann")], [move("ann", timers: [:next_round])])
  expect not may_move("ann", game, [move("ann")], [Move { ..move("ann"), prediction: 2 }])
  expect not may_move("ann", game, [stand_in("ann")], [move("ann")])
}

test "you make only your own move, in the open round, and it pops in time" {
  game = playing(["ann", "bo"])
  expect may_move("ann", game, [], [move("ann", timers: [:round_after])])
  expect not may_move("bo", game, [], [move("ann")])
  expect not may_move("cy", game, [], [move("cy")])
  expect not may_move("ann", game, [], [move("ann", round: 2)])
  expect not may_move("ann", waiting(["ann", "bo"]), [], [move("ann")])

  later = after_rounds(game, [], 1)
  expect not may_move("ann", later, [], [move("ann", round: 1)])
  expect not may_move("ann", later, [], [move("ann", round: 2, timers: [:round_after])])
}

fn with_people_away(game: Game, away_ids: List<Text>) -> Game { Game { ..game, away_ids } }

test "nobody else sends you away, or brings you back" {
  (user_id, game) = (each("ann", "bo", ""), playing(["ann", "bo"]))
  expect may_change(user_id, game, with_people_away(game, ["bo"])) == (user_id == "bo")
  expect may_change(user_id, with_people_away(game, ["bo"]), game) == (user_id == "bo")
}

test "you only step away from a game that you're playing" {
  game = playing(["ann", "bo"])
  over = after_rounds(game, [], 3)
  for other in [waiting(["ann", "bo"]), over, playing(["ann", "cy"])] {
    expect not may_change("bo", other, with_people_away(other, ["bo"]))
  }

  expect not may_change("bo", none, with_people_away(waiting(["bo"]), ["bo"]))
}

test "the clock sends away only a person who has just missed a second round in a row" {
  game = playing(["ann", "bo", "cy", "di", "robot-Zap"])
  moves = [move("ann"), move("cy"), move("ann", 2), move("di", 2)]
  (id, round) = (each("ann", "bo", "cy", "di", "robot-Zap", "stranger"), each(1, 2))
  due = Game { ..after_rounds(game, moves, round - 1), deadline: Moment.epoch() }
  popped = after_rounds(game, moves, round)
  expect is_allowed("", state_with(due, moves), state_with(with_people_away(popped, [id]), moves))
    == (id == "bo" and round == 2)
  expect not may_change("", popped, with_people_away(popped, [id]))
}

fn stand_in(player_id: Str) -> Move { Move { ..move(player_id), by_stand_in: true } }

test "a stand-in moves only for someone who is away, is marked, and never starts a clock" {
  game = playing(["ann", "bo", "robot-Zap"])
  bo_away = with_people_away(game, ["bo"])
  expect may_move("ann", bo_away, [], [move("ann"), stand_in("bo")])
  expect not may_move("ann", game, [], [move("ann"), stand_in(each("bo", "robot-Zap"))])
  expect not may_move("ann", bo_away, [], [move("ann"), move("bo")])
  expect not may_move("bo", bo_away, [], [move("bo")])
  expect not may_move(each("ann", "bo"), bo_away, [], [stand_in("bo")])
  expect may_move("bo", locked(bo_away, ["ann"]), [move("ann")], [move("ann"), stand_in("bo")])
}

test "a tongue can't hold a second move for a round, or a thirteenth grain" {
  full = List.filled_by(4, i => move("ann", round: i + 1, timers: [:now, :now, :now]))
  expect Tongue.of(full + [move("bo", round: 5)]) is not none
  expect Tongue.of(full + [move("ann", round: 5)]) is none
  expect Tongue.of([move("ann"), move("ann", timers: [])]) is none
}

test "a round pops only when it's due, and its totals are true and final" {
  (game, both) = (playing(["ann", "bo"]), [move("ann"), move("bo")])
  truth = scoring.tally(both, 1)
  popped = Game { ..game, tallies: [truth] }
  expect is_allowed("bo", state_with(game, both), state_with(popped, both))
  expect not is_allowed("bo", state_with(popped, both), state_with(game, both))

  for wrong in [
    Tally { ..truth, popped: 1 },
    Tally { ..truth, added: 3 },
    Tally { ..truth, guesses: [] },
  ] {
    falsified = state_with(Game { ..game, tallies: [wrong] }, both)
    expect not is_allowed("bo", state_with(each(game, popped), both), falsified)
  }

  early = after_rounds(game, both[..1], 1)
  expect not is_allowed("ann", state_with(game, both[..1]), state_with(early, both[..1]))
}

// These changes are all made at the epoch.
test "a deadline stops moves and lets the round pop, from its first instant" {
  time_left = each(0ms, 1ms)
  game = Game { ..playing(["ann", "bo"]), deadline: Moment.epoch() + time_left }
  moves = [move("ann")]
  expect may_move("bo", game, moves, moves + [move("bo")]) == (time_left > 0ms)

  popped = Game { ..after_rounds(game, moves, 1), deadline: none }
  expect is_allowed("", state_with(game, moves), state_with(popped, moves)) == (time_left == 0ms)
}

test "a round's clock gives the full time, and is never moved" {
  game = playing(["ann", "bo"])
  running = Game { ..game, deadline: Moment.epoch() + 1m }
  expect may_change("ann", game, running)
  expect not may_change("ann", each(game, running), Game { ..game, deadline: Moment.epoch() + 59s })
  expect not may_change("ann", running, game)
}

// Returns the game as it should be after `player_ids` have locked in for its first round.
fn locked(game: Game, player_ids: List<Text>) -> Game {
  Game { ..game, locked_ids: player_ids, deadline: Moment.epoch() + 1m }
}

test "a first move is saved with its lock and its clock, and neither comes without it" {
  (game, moves) = (playing(["ann", "bo"]), [move("ann")])
  (before, right) = (state_with(game), locked(game, ["ann"]))
  expect broken_rule("ann", before, state_with(right, moves)) is none
  expect broken_rule("ann", before, state_with(game, moves)) == moves_disagree

  for wrong in [
    state_with(right),
    state_with(locked(game, [])),
    state_with(Game { ..right, deadline: none }),
    state_with(Game { ..right, deadline: none }, moves),
    state_with(locked(game, []), moves),
    state_with(locked(game, ["bo"]), moves),
    state_with(locked(game, ["ann", "bo"]), moves),
  ] {
    expect broken_rule("ann", before, wrong) == game_disagrees
  }
}

test "a round's last move pops it, and clears its locks" {
  (game, both) = (playing(["ann", "bo"]), [move("ann"), move("bo")])
  before = state_with(locked(game, ["ann"]), both[..1])
  popped = after_rounds(game, both, 1)
  expect broken_rule("bo", before, state_with(popped, both)) is none

  for wrong in [locked(game, ["ann", "bo"]), Game { ..popped, locked_ids: ["ann", "bo"] }] {
    expect broken_rule("bo", before, state_with(wrong, both)) == game_disagrees
  }
}

// No change can make these, but a release checks the rows that it starts with in the same way.
test "saved rows with a false total or a stray move don't agree" {
  (game, both) = (playing(["ann", "bo"]), [move("ann"), move("bo")])
  popped = after_rounds(game, both, 1)
  expect agreement.is_kept(popped, both)
  expect not agreement.is_kept(popped, both[..1])
  expect not agreement.is_kept(popped, both + [move("ann", round: 3)])
  expect not agreement.is_kept(locked(game, ["cy"]), [move("cy")])
  expect not agreement.is_kept(locked(waiting(["ann", "bo"]), ["ann"]), both[..1])
  expect not agreement.is_kept(none, both)
  expect agreement.is_kept(locked(popped, ["bo"]), both + [move("bo", 2, [:next_round])])
  expect not agreement.is_kept(locked(popped, ["bo"]), both + [move("bo", 2, [:round_after])])
}
