// Moves that are sent straight to the server, as anyone could.
import tasks
import server/scenarios { anonymous, kill, start, wait }
import ../share/candy { Timer }
import ../share/setup { Pace }
import ./account { joined, signed_in }
import ./main { play }
import ./party { board_of, gathered, lock, pass_whole_game, refusal, started }

with scenarios

test "a move is final, and a round pops when the last one is in" {
  play(() => {
    (ann, bo) = (joined("ann"), joined("bo"))
    code = started([ann, bo])
    ann.send(lock(code, 1, [:now], 1))
    expect refusal(ann, lock(code, 1, [], 2))
      == "You've already locked in for this round, and that can't be changed."
    expect refusal(ann, lock(code, 2, [], 0)) == "Round 2 hasn't begun yet."
    bo.send(lock(code, 1, [], 0))
    expect refusal(ann, lock(code, 1, [], 0)) == "Round 1 has already popped."
    ann.send(lock(code, 2, [], 0))
  })
}

test "nobody moves before the start, after the end, or in a game that isn't theirs" {
  play(() => {
    (ann, bo) = (joined("ann"), joined("bo"))
    expect refusal(ann, lock(gathered([ann, bo]), 1, [], 0)) == "This game hasn't started yet."
    code = started([ann, bo])
    for stranger in [joined("cy"), signed_in("admin")] {
      expect stranger.send(lock(code, 1, [], 0)) fails e and e.kind is :not_found
    }

    expect anonymous().send(lock(code, 1, [], 0)) fails e and e.kind is :signed_out
    pass_whole_game([ann, bo], code)
    expect refusal(ann, lock(code, 4, [], 0)) == "This game is over."
  })
}

test "a packet holds twelve grains, and one player's doesn't empty another's" {
  play(() => {
    (ann, bo) = (joined("ann"), joined("bo"))
    code = started([ann, bo], rounds: 6)
    for round in 1..=4 {
      ann.send(lock(code, round, List.filled(if round == 1 { 2 } else { 3 }, Timer.now), 0))
      bo.send(lock(code, round, [:now], 0))
    }

    expect refusal(ann, lock(code, 5, [:now, :now], 0)) == "Your packet has 1 grain left."
    ann.send(lock(code, 5, [:now], 0))
    bo.send(lock(code, 5, [:now, :now, :now], 0))
    expect refusal(ann, lock(code, 6, [:now], 0)) == "Your packet has 0 grains left."
    ann.send(lock(code, 6, [], 0))
  })
}

test "four grains in a round, and a prediction below zero, are refused" {
  play(() => {
    ann = joined("ann")
    code = started([ann, joined("bo")])
    for (timers, prediction, reason) in [
      (`["now","now","now","now"]`, 0, "Plant up to three grains in a round."),
      ("[]", -1, "Predict a number of grains that could pop."),
    ] {
      body = "\{\"code\":\"{code}\",\"round\":1,\"timers\":{timers},\"prediction\":{prediction}\}"
      expect ann.post("/_calls/play/lock_in", body).contains(reason)
    }
  })
}

test "no grain can be timed past the last round, and no prediction past what could pop" {
  play(() => {
    (ann, bo) = (joined("ann"), joined("bo"))
    code = started([ann, bo])
    too_late = "Every grain has to pop by round 3, which is the last."
    expect refusal(ann, lock(code, 1, [], 7)) == "At most 6 grains could pop this round."
    ann.send(lock(code, 1, [:now, :round_after], 6))
    bo.send(lock(code, 1, [], 0))
    expect refusal(ann, lock(code, 2, [:now, :round_after], 0)) == too_late
    expect refusal(ann, lock(code, 2, [], 8)) == "At most 7 grains could pop this round."
    ann.send(lock(code, 2, [:next_round], 7))
    bo.send(lock(code, 2, [], 0))
    expect refusal(ann, lock(code, 3, [:next_round], 0)) == too_late
  })
}

test "of two moves that one player sends at once, just one counts" {
  play(() => {
    ann = joined("ann")
    code = started([ann, joined("bo")])
    simulate(only: [], () => {
      answers = tasks.map_index(2, guess => refusal(ann, lock(code, 1, [:now], guess)))
      expect answers.count(answer => answer is none) == 1
    })
  })
}

test "a move that's sent again after a restart isn't refused as a second one" {
  play(() => {
    ann = joined("ann")
    code = started([ann, joined("bo")])
    same_call = ann.with_header("idempotency-key", "first-move")
    same_call.send(lock(code, 1, [:now], 1))
    kill()
    start([])
    same_call.send(lock(code, 1, [:now], 1))
    expect refusal(ann, lock(code, 1, [:now], 1)) is not none
  })
}

test "the clock starts with a round's first move, and a second doesn't restart it" {
  play(() => {
    (ann, bo, cy) = (joined("ann"), joined("bo"), joined("cy"))
    code = started([ann, bo, cy], pace: :brisk)
    wait(1h)
    ann.send(lock(code, 1, [], 0))
    wait(58s)
    bo.send(lock(code, 1, [], 0))
    wait(3s)
    expect refusal(cy, lock(code, 1, [], 0)) == "Round 1 has already popped."
    wait(1h)
    cy.send(lock(code, 2, [], 0))
  })
}

test "each clock gives the time that its host chose, and no more" {
  (pace, time) = each((Pace.brisk, 1m), (Pace.easy, 5m), (Pace.slow, 24h))
  play(() => {
    (ann, bo, cy) = (joined("ann"), joined("bo"), joined("cy"))
    code = started([ann, bo, cy], pace: pace)
    ann.send(lock(code, 1, [], 0))
    wait(time - 1s)
    bo.send(lock(code, 1, [], 0))
    wait(4s)
    expect refusal(cy, lock(code, 1, [], 0)) == "Round 1 has already popped."
  })
}

// Bo's move may land on either side of the deadline, but it can't be both refused and counted.
test "a last move that races the clock counts exactly if it was accepted" {
  lead = each(0ms, 2ms, 50ms)
  play(() => {
    (ann, bo) = (joined("ann"), joined("bo"))
    code = started([ann, bo], pace: :brisk)
    ann.send(lock(code, 1, [:now], 1))
    wait(1m - lead)
    simulate(only: [], () => {
      is_accepted = refusal(bo, lock(code, 1, [:now, :now], 3)) is none
      wait(3s)
      board = board_of(bo, code)
      expect board.history.map(it => it.popped) == [if is_accepted { 3 } else { 1 }]
      expect board.players.map(it => it.points) == if is_accepted { [0, 1] } else { [1, 0] }
      expect board.deadline is none
    })
  })
}

test "a clock that runs out while the server is down pops its round once" {
  play(() => {
    (ann, bo) = (joined("ann"), joined("bo"))
    code = started([ann, bo], pace: :brisk)
    ann.send(lock(code, 1, [], 0))
    kill()
    wait(1h)
    start([])
    expect refusal(bo, lock(code, 1, [], 0)) is not none
    wait(5s)
    bo.send(lock(code, 2, [], 0))
  })
}
