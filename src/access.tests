import server/access_test { Customer }
import server/scenarios { Reply, TestClient, anonymous, move_clock, wait }
import server/two_worlds
import ../share/candy { Timers }
import ../share/setup { Setup }
import ./account { joined, signed_in }
import ./main { play }
import ./party {
  board_of, come_back, finished, gathered, id_in_seat, lock, refusal, started, starting, step_away,
}
import ./people { invited }
import ./lobby

// This fails if a user can see or change what's another's, or use what's only for staff. It finds
// each export by itself, and what's meant to be shared is listed here.
test "each route keeps users apart" with scenarios {
  set_time_limit(5m)
  access_test.run(play, set_up_users, [
    :shared("/_calls/account/join"),
    :shared("/_calls/reset/*"),
    // A waiting room is for whoever has its code. lobby.tests shows that this ends at the start.
    :shared("/_calls/lobby/find /_calls/lobby/room /_calls/lobby/sit_down"),
    :grants_access("/_calls/lobby/sit_down"),
  ])
}

// The test above lets a `:shared` route send anything. The next ones play a scene twice, changing
// only a secret, and fail if any route then sends an outsider something different.
test "only staff can tell what a member's email address is" with scenarios {
  set_time_limit(5m)
  two_worlds.run(play, worlds => {
    (admin, (bo, _)) = (signed_in("admin"), invited("bo"))
    visit_a_game(joined("cy"), bo)
    _ = worlds.secretly_either(
      owner: admin,
      outsiders: [bo, anonymous()],
      () => admin.post_call(Server.people.invite("Ann", "ann@example.com", :member)),
      () => admin.post_call(Server.people.invite("Ann", "amy@example.com", :member)),
    )
  })
}

test "a rival can't tell what you planted or predicted in the open round" with scenarios {
  set_time_limit(5m)
  two_worlds.run(play, worlds => {
    (ann, (bo, _), cy) = (joined("ann"), invited("bo"), joined("cy"))
    visit_a_game(cy, bo)
    code = started([ann, bo, cy], pace: :slow)
    _ = worlds.secretly_either(
      owner: ann,
      outsiders: [bo, anonymous()],
      () => ann.post_call(lock(code, 1, [:now, :now, :round_after], 5)),
      () => ann.post_call(lock(code, 1, [], 0)),
    )
    bo.send(lock(code, 1, [:now], 1))
  })
}

// Both of Ann's moves give the same totals for the first round, which is all that Bo may learn.
test "a rival can't tell your timers after their round has popped" with scenarios {
  set_time_limit(5m)
  two_worlds.run(play, worlds => {
    (ann, (bo, _)) = (joined("ann"), invited("bo"))
    visit_a_game(ann, bo)
    code = started([ann, bo], pace: :slow)
    bo.send(lock(code, 1, [:now], 1))
    _ = worlds.secretly_either(
      owner: ann,
      outsiders: [bo, anonymous()],
      () => ann.post_call(lock(code, 1, [:now, :next_round], 2)),
      () => ann.post_call(lock(code, 1, [:now, :round_after], 2)),
    )
    bo.send(lock(code, 2, [], 0))
  })
}

// The robot moves just after Ann does, so its published prediction would show it if it had peeked.
test "neither a robot nor the clock gives your timers away, late in a game" with scenarios {
  set_time_limit(5m)
  two_worlds.run(play, worlds => {
    (ann, (bo, _), cy) = (joined("ann"), invited("bo"), joined("cy"))
    visit_a_game(cy, bo)
    code = started([ann, bo, cy], rounds: 6, pace: :slow, robots: 1)
    for round in 1..=2 {
      for player in [copy bo, copy ann, copy cy] {
        player.send(lock(code, round, [:next_round], 2))
      }
    }

    _ = worlds.secretly_either(
      owner: ann,
      outsiders: [bo, anonymous()],
      () => ann.post_call(lock(code, 3, [:next_round, :next_round, :next_round], 4)),
      () => ann.post_call(lock(code, 3, [:round_after, :round_after, :round_after], 4)),
    )
    bo.send(lock(code, 3, [:now], 3))
    let_the_clock_run_out()
    expect board_of(bo, code).history.size == 3
    try_illegal_moves(bo, code, 4)
    bo.send(lock(code, 4, [], 0))
  })
}

// Bo sees his stand-in's move at once, so that would show it if the stand-in had peeked.
test "your stand-in can't tell a rival's move, and nor can stepping away" with scenarios {
  set_time_limit(5m)
  two_worlds.run(play, worlds => {
    (ann, (bo, _), cy) = (joined("ann"), invited("bo"), joined("cy"))
    visit_a_game(cy, bo)
    code = started([ann, bo, cy], pace: :slow)
    _ = worlds.secretly_either(
      owner: ann,
      outsiders: [bo, anonymous()],
      () => ann.post_call(lock(code, 1, [:now, :now, :now], 9)),
      () => ann.post_call(lock(code, 1, [], 0)),
    )
    bo.send(step_away(code))
    expect board_of(bo, code).is_locked_by_stand_in
    bo.send(come_back(code))
  })
}

// Ann's first two moves give the same totals either way, and her last may be anything.
test "a rival can't tell any of your moves while the last round is open" with scenarios {
  set_time_limit(5m)
  two_worlds.run(play, worlds => {
    (ann, (bo, _), cy) = (joined("ann"), invited("bo"), joined("cy"))
    visit_a_game(cy, bo)
    code = started([ann, bo, cy], pace: :slow, robots: 1)
    _ = worlds.secretly_either(
      owner: ann,
      outsiders: [bo, anonymous()],
      () => play_alone(ann, [bo, cy], code, [[:round_after], [:now], [:now, :now, :now]], 5),
      () => play_alone(ann, [bo, cy], code, [[:next_round], [:next_round], []], 0),
    )
    expect board_of(bo, code).history.size == 2
    try_illegal_moves(bo, code, 3)
    bo.send(lock(code, 3, [:now], 1))
  })
}

test "strangers and staff can't tell how a game went, even once it's over" with scenarios {
  set_time_limit(5m)
  two_worlds.run(play, worlds => {
    (ann, (bo, _), cy) = (joined("ann"), invited("bo", :staff), joined("cy"))
    visit_a_game(cy, bo)
    bo.send(Server.people.invite("Di", "di@example.com", :member))
    invitee = bo.send(Server.people.list()).first_where(it => it.name == "Di") else panic("invited")
    bo.send(Server.people.withdraw(invitee.id))
    code = started([ann, cy], pace: :slow, robots: 1)
    _ = worlds.secretly_either(
      owner: ann,
      outsiders: [bo, anonymous()],
      () => play_alone(ann, [cy], code, [[:now, :round_after], [:now], [:now]], 5),
      () => play_alone(ann, [cy], code, [[], [], []], 0),
    )
    cy.send(lock(code, 3, [], 0))
    expect board_of(ann, code).is_over
  })
}

fn let_the_clock_run_out() {
  move_clock(24h)
  wait(3s)
}

// Makes a game's three moves. The others miss the first two rounds and then come back, so the last
// stays open.
fn play_alone(
  player: TestClient,
  others: [TestClient],
  code: Str,
  moves: [Timers; 3],
  last_prediction: Int,
) -> Reply {
  for round in 1..=2 {
    player.send(lock(code, round, moves[round - 1], 1))
    let_the_clock_run_out()
  }

  for other in others { other.send(come_back(code)) }
  player.post_call(lock(code, 3, moves[2], last_prediction))
}

// The refusals are compared, like all else that an outsider is sent.
fn try_illegal_moves(player: TestClient, code: Str, round: Int) {
  for call in [
    lock(code, round - 1, [], 0),
    lock(code, round + 1, [], 0),
    lock(code, round, [], 72),
    lock(code, round, [:round_after], 72),
  ] {
    expect refusal(player, call) is not none
  }
}

// List what a lower role may use after `except`, so that a route that's added later is refused too.
const only_for_admins = """
  /_calls/people/* except /_calls/people/list /_calls/people/invite /_calls/people/withdraw
  /_calls/people/set_disabled
  """

// This is called for each of two users, on one server. If the test can't make an export work, it
// prints a line to add here, and a release waits for that.
fn set_up_users(name: Str) -> Customer {
  (user, signed_out, admin) = (joined(name), joined("old-{name}"), signed_in("admin"))
  expect signed_out.post("/_calls/sign_out", "").status() == 204
  friend = joined("pal-{name}")
  ((clerk, _), (leaver, leaver_id)) =
    (invited("clerk-{name}", :staff), invited("left-{name}", :staff))
  set_up_games(name, user, friend)
  Customer {
    people: [user, friend],
    staff: [copy admin, copy clerk],  // They may see every user's data.
    staff_only: ["/_calls/people/*"],
    refused: [(signed_out, "/_calls/account/my_name"), (clerk, only_for_admins)],
    leavers: [(leaver, admin.new_call(Server.people.set_disabled(leaver_id, true)))],
  }
}

// Leaves a game at each stage.
fn set_up_games(name: Str, host: TestClient, friend: TestClient) {
  setup = Setup { title: "{name}'s game", rounds: 3, pace: :slow }
  codes = List.filled_by(3, _ => host.send(Server.lobby.open(setup)))
  for code in codes { friend.send(Server.lobby.sit_down(code)) }
  friend.send(Server.lobby.leave(codes[1]))
  friend.send(Server.lobby.sit_down(codes[1]))
  host.send(Server.lobby.remove(codes[2], id_in_seat(host, codes[2], 1)))
  host.send(starting(host, codes[0]))
  host.send(lock(codes[0], 1, [:next_round], 1))
  host.send(step_away(codes[0]))
  host.send(come_back(codes[0]))
  _ = host.send(Server.lobby.rematch(finished([host, friend])))
}

// Has `outsider` make the calls that take a second person, which two_worlds can't make up.
fn visit_a_game(friend: TestClient, outsider: TestClient) {
  outsider.send(Server.lobby.leave(gathered([friend, outsider])))
  room = outsider.send(Server.lobby.room(gathered([outsider, friend])))
  outsider.send(Server.lobby.remove(room.code, room.guests[1].id))
  outsider.send(lock(started([outsider, friend]), 1, [], 0))
  _ = outsider.send(Server.lobby.rematch(finished([outsider, friend])))
}
