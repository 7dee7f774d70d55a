import random { Rng }
import tasks
import server/backend { fake_user }
import server/saved_state { fake_tx }
import server/scenarios { TestClient, anonymous }
import ./account { joined }
import ./main { play }
import ./party { finished, gathered, id_in_seat, names, pass_round, refusal, started, starting }
import ./sample_games { after_rounds }

with scenarios

test "a visitor can't open a game" {
  play(() => {
    setup = Setup { title: "Friday fizz", rounds: 3, pace: :brisk }
    expect anonymous().send(Server.lobby.open(setup)) fails e and e.kind is :signed_out
  })
}

test "a friend finds a game by its code, and gets one seat however often they ask" {
  play(() => {
    (ann, bo) = (joined("ann"), joined("bo"))
    code = gathered([ann])
    expect bo.send(Server.lobby.find(" {code[..3]}-{code[3..]}".lower_ascii())) == code
    bo.send(Server.lobby.sit_down(code))
    bo.send(Server.lobby.sit_down(code))
    expect names(ann, code) == ["ann", "bo"]
    bo.send(Server.lobby.leave(code))
    expect names(ann, code) == ["ann"]
  })
}

test "only the host starts, cancels or removes, and the host can't leave" {
  play(() => {
    (ann, bo, cy) = (joined("ann"), joined("bo"), joined("cy"))
    code = gathered([ann, bo, cy])
    removing_cy = Server.lobby.remove(code, id_in_seat(ann, code, 2))
    for call in [starting(bo, code), Server.lobby.cancel(code), copy removing_cy] {
      expect refusal(bo, call) == "Only the host can do that."
    }

    for call in [Server.lobby.leave(code), Server.lobby.remove(code, id_in_seat(ann, code, 0))] {
      expect refusal(ann, call) == "The host can't leave, but can cancel the game."
    }

    ann.send(removing_cy)
    expect names(ann, code) == ["ann", "bo"]
    ann.send(Server.lobby.cancel(code))
    expect bo.send(Server.lobby.room(code)) fails e and e.kind is :not_found
  })
}

test "a host can't start alone" {
  play(() => {
    ann = joined("ann")
    expect refusal(ann, starting(ann, gathered([ann]))) == "A game needs at least 2 players."
  })
}

test "once a game has started, nobody comes or goes, and a stranger can't find it" {
  play(() => {
    (ann, bo, cy) = (joined("ann"), joined("bo"), joined("cy"))
    code = started([ann, bo])
    removing_bo = Server.lobby.remove(code, id_in_seat(ann, code, 1))
    for call in [starting(ann, code), Server.lobby.cancel(code), removing_bo] {
      expect refusal(ann, call) == "This game has already started."
    }

    expect refusal(bo, Server.lobby.leave(code)) == "This game has already started."
    not_there = refusal(cy, Server.lobby.room("NOSUCH"))
    expect not_there == "There's no game with that code, or it has started without you."
    expect refusal(cy, Server.lobby.room(code)) == not_there
    expect refusal(cy, Server.lobby.find(code)) == not_there
    expect refusal(cy, Server.lobby.sit_down(code)) == not_there
  })
}

test "nine friends race for seven seats, and two are told that it's full" {
  play(() => {
    code = gathered([joined("ann")])
    friends = List.filled_by(9, number => joined("friend{number}"))
    simulate(only: [], () => {
      answers = tasks.map_index(9, i => refusal(friends[i], Server.lobby.sit_down(code)))
      expect answers.count(answer => answer is none) == 7
      expect answers.count(answer => answer == "All 8 seats are taken.") == 2
    })
  })
}

test "friends who ask for a rematch at the same moment end up in the same one" {
  play(() => {
    players = ["ann", "bo", "cy"].map(name => joined(name))
    code = finished(players)
    simulate(only: [], () => {
      answers = tasks.map_index(3, i => players[i].send(Server.lobby.rematch(code)))
      expect answers[0] != code and answers.all(answer => answer == answers[0])
      expect names(players[0], answers[0]).sorted() == ["ann", "bo", "cy"]
    })
  })
}

test "a rematch is only for a finished game's players, and keeps its setup and its robots" {
  play(() => {
    (ann, bo) = (joined("ann"), joined("bo"))
    code = started([ann, bo], rounds: 4, pace: :slow, robots: 1)
    asking = Server.lobby.rematch(code)
    for round in 1..=4 {
      expect refusal(bo, asking) == "This game isn't over yet."
      pass_round([ann, bo], code, round)
    }

    expect joined("cy").send(asking) fails e and e.kind is :not_found
    ann.send(Server.lobby.cancel(ann.send(asking)))
    next = bo.send(asking)
    room = bo.send(Server.lobby.room(next))
    expect room.is_host and room.setup == Setup { title: "Friday fizz", rounds: 4, pace: :slow }
    expect names(bo, next) == ["bo", "Fizzbot"]
    bo.send(starting(bo, next))
    expect ann.send(asking) fails e and e.kind is :not_found
  })
}

test "someone who guesses at codes is slowed down" {
  play(() => {
    mal = joined("mal")
    replies = List.filled_by(300, guess => mal.post_call(Server.lobby.find("{guess}")))
    expect replies.any(reply => reply.status() == 429)
  })
}

const quick_game = Setup { title: "Friday fizz", rounds: 3, pace: :brisk }

// This calls the mutation directly, since a scene would be slow with so many.
fn open_as(user_id: Str, edit db: State, now: Moment) -> Text {
  var tx = fake_tx(user_id, now)
  open(fake_user(user_id), edit db, edit tx, quick_game)
}

test "one account can't fill the server with games, and others can still open theirs" {
  var db = State {}
  for call in 0..2000 {
    _ = open_as("mal", edit db, Moment.epoch() + 50ms * call) catch _ { continue }
  }

  expect db.games.size() == 500
  _ = open_as("ann", edit db, Moment.epoch() + 100s)
}

// Returns the code of a game between Ann and Bo that was opened on the first day, and is over.
fn add_finished_game(edit db: State) -> Text {
  code = open_as("ann", edit db, Moment.epoch())
  sit_down(fake_user("bo"), edit db, code)
  _ = db.games.update(code, game => {
    game = Game { ..after_rounds(game, [], 3), is_started: true }
  })

  code
}

fn rematch_as(user_id: Str, edit db: State, code: Str, now: Moment) -> Text {
  var tx = fake_tx(user_id, now)
  rematch(fake_user(user_id), edit db, edit tx, code)
}

test "someone who hosts a game a minute for eight hours is stopped only at the day's limit" {
  var db = State {}
  first = add_finished_game(edit db)
  codes = List.filled_by(499, i => open_as("ann", edit db, Moment.epoch() + 1m * i))
  (late, next_day) = (Moment.epoch() + 24h - 1ms, Moment.epoch() + 24h)
  too_many = "You've opened 500 games today. A friend can host the next."
  expect open_as("ann", edit db, late) fails calls.CallError(e) and e.message == too_many
  expect rematch_as("ann", edit db, first, late) fails calls.CallError(e) and e.message == too_many

  // She can still join a friend's rematch, and a game that she cancels doesn't count.
  expect rematch_as("bo", edit db, first, late) == rematch_as("ann", edit db, first, late)
  cancel(fake_user("ann"), edit db, codes[0])
  _ = open_as("ann", edit db, late)
  _ = open_as("ann", edit db, next_day)
}

// Two mutations that are given the same dice draw the same code first, as some two will by chance.
type Dice { rng: Rng = random.new(1) }

Dice is Random {
  fn below(edit self, n: Int) -> Int { @rng.below(n) }
  fn bytes(edit self, n: Int) -> List<u8> { List.filled_by(n, _ => u8(@rng.below(256))) }
}

test "after a rematch is cancelled, playing again can't seat you in a stranger's game" {
  var db = State {}
  (first, now) = (add_finished_game(edit db), Moment.epoch())
  with Random = Dice {} {
    cancelled = rematch_as("ann", edit db, first, now)
    cancel(fake_user("ann"), edit db, cancelled)
  }

  with Random = Dice {} { _ = open_as("cy", edit db, now) }
  next = rematch_as("bo", edit db, first, now)
  expect db.games.get(next)?.host_id == "bo"
}

test "a host can't fill the server by removing made-up people, or one person again and again" {
  var db = State {}
  db.names.put("bo", "Bo")
  code = open_as("ann", edit db, Moment.epoch())
  sit_down(fake_user("bo"), edit db, code)
  for id in ["bo", "nobody", "bo"] { remove(fake_user("ann"), edit db, code, id) }
  expect db.games.get(code)?.removed_ids == ["bo"]
}

fn found_by(user_id: Str, db: State, typed: Str) -> Text {
  find(fake_user(user_id), db, typed) catch calls.CallError(refused) { refused.message }
}

type Stage = waiting | started | cancelled
type LinkEnd = nothing | query(Text) | fragment(Text)

// Ann's game is at `stage`. Cy's is always open, and a link may name it anywhere but in its code.
test "any link gets everyone just as far as the code in it" (
  stage: Stage,
  before: Text,
  are_capitals: [Bool; 4],
  slip: Text?,
  end: LinkEnd,
) {
  var db = State {}
  (code, other) = (add_finished_game(edit db), open_as("cy", edit db, Moment.epoch()))
  match stage {
    :waiting => _ = db.games.update(code, game => { game.is_started = false })
    :started => {}
    :cancelled => _ = db.games.remove(code)
  }

  typed = "{code[..3].lower_ascii()}{slip else "-"}{code[3..]}".replace("?", "").replace("#", "")
  site = "{before.replace("/", "")} https://{other}.example:8080/crackle"
  join = List.filled_by(4, i => Text((if are_capitals[i] { "JOIN" } else { "join" })[i..i + 1]))
  rest: Text = match end {
    :nothing => ""
    :query(text) => "?{text}/join/{other}"
    :fragment(text) => "#{text}/join/{other}"
  }

  for user_id in ["ann", "stranger"] {
    answer = found_by(user_id, db, "{site}/{join.join("")}/{typed}{rest}")
    expect answer == found_by(user_id, db, typed)
    if slip is none {
      expect (answer == code) == (stage is :waiting or (stage is :started and user_id == "ann"))
    }
  }
}
