// Stepping away and coming back, with calls that are sent straight to the server.
import tasks
import server/scenarios { TestClient, anonymous, kill, start, wait }
import ../share/candy { Timer }
import ./account { joined, signed_in }
import ./board { Board }
import ./lobby
import ./main { play }
import ./party {
  board_of, come_back, lock, pass_round, pass_whole_game, refusal, started, starting, step_away,
}

with scenarios

fn away(shown: Board) -> List<Bool> { shown.players.map(it => it.is_away) }

fn locks(shown: Board) -> List<Bool> { shown.players.map(it => it.has_locked) }

// Whose predictions are marked as a stand-in's, in each round that has popped.
fn stood_in_for(shown: Board) -> List<List<Text>> {
  shown.history.map(round => round.outcomes.filter(it => it.by_stand_in).map(it => it.name))
}

test "a stand-in locks in with the first person, and never starts the clock" {
  play(() => {
    (ann, bo, cy) = (joined("ann"), joined("bo"), joined("cy"))
    (code, other) = (started([ann, bo, cy]), started([ann, bo]))
    bo.send(step_away(code))
    gone = board_of(ann, code)
    expect away(gone) == [false, true, false] and locks(gone) == [false, false, false]
    expect gone.deadline is none and not gone.players[1].is_robot
    expect away(board_of(ann, other)) == [false, false]

    bo.send(step_away(code))
    kill()
    start([])
    expect board_of(ann, code) == gone

    ann.send(lock(code, 1, [], 0))
    expect locks(board_of(ann, code)) == [true, true, false]
    expect board_of(ann, code).deadline is not none
    cy.send(lock(code, 1, [], 0))
    expect stood_in_for(board_of(ann, code)) == [["bo"]]
  })
}

test "a move that you've made stands, and a stand-in makes one at once if the clock is running" {
  play(() => {
    (ann, bo, cy) = (joined("ann"), joined("bo"), joined("cy"))
    code = started([ann, bo, cy])
    ann.send(lock(code, 1, [], 0))
    bo.send(lock(code, 1, [:round_after], 9))
    before = board_of(bo, code)
    bo.send(step_away(code))
    expect Board { ..board_of(bo, code), players: before.players } == before

    cy.send(step_away(code))
    expect stood_in_for(board_of(bo, code)) == [["cy"]]
    expect board_of(bo, code).history[0].outcomes[1].prediction == 9
    ann.send(lock(code, 2, [], 0))
    expect stood_in_for(board_of(bo, code)) == [["cy"], ["bo", "cy"]]
  })
}

test "two missed clocks in a row make you away, and both rounds stay missed" {
  play(() => {
    (ann, bo) = (joined("ann"), joined("bo"))
    code = started([ann, bo], rounds: 6, pace: :brisk)
    for round in 1..=4 {
      ann.send(lock(code, round, [], 0))
      if round == 2 { bo.send(lock(code, round, [], 0)) }
      wait(61s)
      expect away(board_of(ann, code)) == [false, round == 4]
    }

    kill()
    start([])
    expect away(board_of(bo, code)) == [false, true]
    ann.send(lock(code, 5, [], 0))
    expect board_of(bo, code).history.map(it => it.outcomes[1].prediction is none)
      == [true, false, true, true, false]
    expect stood_in_for(board_of(bo, code)) == [[], [], [], [], ["bo"]]
  })
}

test "coming back doesn't wipe out a miss, but a stand-in's move comes between two" {
  play(() => {
    (ann, bo) = (joined("ann"), joined("bo"))
    code = started([ann, bo], rounds: 7, pace: :brisk)
    for round in 1..=6 {
      ann.send(lock(code, round, [], 0))
      wait(61s)
      expect away(board_of(ann, code)) == [false, round is 2 | 3 | 4 | 6]
      if round is 2 | 4 { bo.send(come_back(code)) }
    }
  })
}

test "a stand-in has just what's left of your packet, and times none of it past the end" {
  play(() => {
    (ann, bo, cy) = (joined("ann"), joined("bo"), joined("cy"))
    for _ in 0..5 {
      code = started([ann, bo, cy], rounds: 6)
      for round in 1..=6 {
        pass_round([ann, cy], code, round)
        if round <= 4 {
          bo.send(lock(code, round, List.filled(if round == 4 { 2 } else { 3 }, Timer.now), 0))
        }

        if round == 4 { bo.send(step_away(code)) }
      }

      over = board_of(bo, code)
      expect stood_in_for(over)[3..] == [[], ["bo"], ["bo"]]
      expect over.grains.count(it => it.planted_in > 4) <= 1
      expect over.grains.all(it => it.pops_in <= 6)
    }
  })
}

test "a stand-in's move stands when you come back, and you play from the next round" {
  play(() => {
    (ann, bo, cy) = (joined("ann"), joined("bo"), joined("cy"))
    code = started([ann, bo, cy])
    bo.send(step_away(code))
    ann.send(lock(code, 1, [], 0))
    too_late = "Your stand-in has already locked in for this round, and that can't be changed."
    expect refusal(bo, lock(code, 1, [], 0)) == too_late
    expect away(board_of(bo, code)) == [false, true, false]

    bo.send(come_back(code))
    back = board_of(bo, code)
    expect away(back) == [false, false, false] and back.your_prediction is not none
    expect back.grains.size >= 2 and back.grains_left == 12 - back.grains.size
    expect refusal(bo, lock(code, 1, [], 0)) == too_late
    expect board_of(ann, code).grains.is_empty() and board_of(cy, code).grains.is_empty()
    expect board_of(cy, code).your_prediction is none and board_of(cy, code).history.is_empty()

    cy.send(lock(code, 1, [], 0))
    pass_round([ann, cy], code, 2)
    expect locks(board_of(ann, code)) == [true, false, true]
    bo.send(lock(code, 2, [], 0))
    expect stood_in_for(board_of(ann, code)) == [["bo"], []]
    expect board_of(ann, code).history[0].outcomes[1].prediction == back.your_prediction
  })
}

test "a game that everyone has left waits, until a move from an old tab brings someone back" {
  play(() => {
    (ann, bo) = (joined("ann"), joined("bo"))
    code = started([ann, bo], robots: 1)
    ann.send(lock(code, 1, [], 0))
    ann.send(step_away(code))
    bo.send(step_away(code))
    wait(24h * 7)
    idle = board_of(ann, code)
    expect stood_in_for(idle) == [["bo"]] and idle.deadline is none
    expect locks(idle) == [false, false, false] and away(idle) == [true, true, false]

    bo.send(lock(code, 2, [], 0))
    expect away(board_of(ann, code)) == [true, false, false]
    expect stood_in_for(board_of(ann, code)) == [["bo"], ["ann"]]
  })
}

test "nobody is away in a finished game or its rematch, and a stranger can't go or come back" {
  play(() => {
    (ann, bo) = (joined("ann"), joined("bo"))
    code = started([ann, bo])
    bo.send(step_away(code))
    call = each(step_away(code), come_back(code))
    for stranger in [joined("cy"), signed_in("admin")] {
      expect refusal(stranger, call)
        == "There's no game with that code, or it has started without you."
    }

    expect anonymous().send(call) fails e and e.kind is :signed_out
    ann.send(come_back(code))
    pass_whole_game([ann], code)
    expect board_of(bo, code).is_over and away(board_of(bo, code)) == [false, false]
    expect refusal(bo, step_away(code)) == "This game is over."

    next = ann.send(Server.lobby.rematch(code))
    expect party.names(ann, next) == ["ann"]
    _ = bo.send(Server.lobby.rematch(code))
    expect refusal(bo, step_away(next)) == "This game hasn't started yet."
    ann.send(starting(ann, next))
    expect away(board_of(bo, next)) == [false, false]
  })
}

test "players who move and step away all at once get one move each" {
  play(() => {
    (ann, bo, cy, di) = (joined("ann"), joined("bo"), joined("cy"), joined("di"))
    code = started([ann, bo, cy, di])
    di.send(step_away(code))
    simulate(only: [], () => {
      refusals = tasks.map_index(5, i => match i {
        0 => refusal(ann, lock(code, 1, [], 0))
        1 => refusal(bo, lock(code, 1, [], 12))
        2 => refusal(bo, step_away(code))
        3 => refusal(cy, step_away(code))
        else => refusal(di, step_away(code))
      })

      // Bo's move is refused just if his stand-in got there first.
      shown = board_of(ann, code)
      expect refusals.count(it => it is not none) == if refusals[1] is none { 0 } else { 1 }
      expect stood_in_for(shown)
        == if refusals[1] is none { [["cy", "di"]] } else { [["bo", "cy", "di"]] }
      expect (shown.history[0].outcomes[1].prediction == 12) == (refusals[1] is none)
      expect shown.deadline is none and locks(shown) == [false, false, false, false]
    })
  })
}

test "coming back as the first person locks in leaves you either your move or your stand-in's" {
  play(() => {
    (ann, bo) = (joined("ann"), joined("bo"))
    code = started([ann, bo])
    bo.send(step_away(code))
    simulate(only: [], () => {
      _ = tasks.map_index(2, i => if i == 0 {
        ann.send(lock(code, 1, [], 0))
      } else {
        bo.send(come_back(code))
      })

      expect away(board_of(bo, code)) == [false, false]
      is_accepted = refusal(bo, lock(code, 1, [], 0)) is none
      expect stood_in_for(board_of(bo, code)) == if is_accepted { [[]] } else { [["bo"]] }
    })
  })
}

test "stepping away pops a round once, even if the server crashes or its disk fails" {
  play(() => {
    (ann, bo) = (joined("ann"), joined("bo"))
    code = started([ann, bo], pace: :slow)
    ann.send(lock(code, 1, [], 0))
    _ = simulate(() => bo.post_call(step_away(code)))
    bo.send(step_away(code))
    shown = board_of(bo, code)
    expect stood_in_for(shown) == [["bo"]]
      and away(shown) == [false, true]
      and shown.deadline is none
    expect shown.grains_left == 12 - shown.history[0].added
  })
}
