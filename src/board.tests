import random
import tasks
import server/scenarios { TestClient, anonymous, kill, start, wait }
import ../share/candy { Timer }
import ./account { joined, signed_in }
import ./home
import ./main { play }
import ./party { board_of, come_back, gathered, lock, pass_round, refusal, started, step_away }

with scenarios

test "you see only your own grains until the game ends, and then everyone's" {
  play(() => {
    (ann, bo) = (joined("ann"), joined("bo"))
    code = started([ann, bo])
    for round in 1..=3 {
      ann.send(lock(code, round, [:now], 1))
      board = board_of(bo, code)
      expect board.history.size == round - 1 and board.grains.size == round - 1
      expect board.grains.all(grain => grain.player_id == board.your_id)
      expect board.players.map(it => it.has_locked) == [true, false]
        and board.your_prediction is none
      bo.send(lock(code, round, [:now], 0))
    }

    expect board_of(bo, code).grains.size == 6
    for stranger in [joined("cy"), signed_in("admin")] {
      expect board_of(stranger, code) fails e and e.kind is :not_found
    }

    expect board_of(anonymous(), code) fails e and e.kind is :signed_out
    expect refusal(ann, Server.board.show(gathered([ann]))) == "This game hasn't started yet."
  })
}

test "four players lock in at once, and the round pops once with all their grains" {
  play(() => {
    players = ["ann", "bo", "cy", "di"].map(name => joined(name))
    code = started(players)
    simulate(only: [], () => {
      _ = tasks.map_index(4, i => players[i].send(lock(code, 1, [:now, :next_round], i + 2)))
      [round] = board_of(players[0], code).history else panic("one should have popped")
      expect (round.added, round.popped) == (8, 4)
      expect round.outcomes.map(it => it.has_point) == [false, false, true, false]
    })
  })
}

test "a round's last move counts once, even if the server crashes or its disk fails" {
  play(() => {
    (ann, bo) = (joined("ann"), joined("bo"))
    code = started([ann, bo], pace: :slow)
    ann.send(lock(code, 1, [:now], 1))
    same_call = bo.with_header("idempotency-key", "last-move")
    _ = simulate(() => same_call.post_call(lock(code, 1, [:now, :next_round], 2)))
    same_call.send(lock(code, 1, [:now, :next_round], 2))
    board = board_of(bo, code)
    expect board.history.map(it => (it.added, it.popped)) == [(3, 2)] and board.grains_left == 10
    expect board.players.map(it => it.points) == [0, 1]
  })
}

// For each player, how many of their rivals' grains are fizzing, and how many are sure to pop.
fn hints(players: [TestClient], code: Str) -> List<(Int, Int)> {
  players.map(player => {
    board = board_of(player, code)
    (board.rivals_fizzing, board.rivals_sure_to_pop)
  })
}

// Only Bo and Cy can tell these games apart, so Ann is told the same in each.
test "a grain that has waited two rounds isn't counted if the totals don't show it" {
  (bos, cys) = each((Timer.round_after, Timer.now), (:next_round, :round_after))
  play(() => {
    (ann, bo, cy) = (joined("ann"), joined("bo"), joined("cy"))
    code = started([ann, bo, cy], rounds: 6)
    bo.send(lock(code, 1, [bos], 0))
    pass_round([ann, cy], code, 1)
    cy.send(lock(code, 2, [cys], 0))
    pass_round([ann, bo], code, 2)
    expect board_of(ann, code).history.map(it => (it.added, it.popped)) == [(1, 0), (1, 1)]
    expect hints([ann, bo, cy], code)
      == if cys is :now { [(1, 0), (0, 0), (1, 1)] } else { [(1, 0), (1, 0), (0, 0)] }
  })
}

data Planting { seat: Int, round: Int, pops_in: Int }

// What `seat` can work out before `round`. Rivals' grains can put off popping for longest if the
// oldest always go first, so the model deals out each round's pops that way and sees what's left.
fn model_hint(planted: [Planting], seat: Int, round: Int, rounds: Int) -> (Int, Int) {
  rivals = planted.filter(it => it.seat != seat and it.round < round)
  left = rivals.map(it => it.round).sorted()[rivals.count(it => it.pops_in < round)..]
  sure = left.count(planted_in => planted_in + 2 == round or round == rounds)
  expect sure <= rivals.count(it => it.pops_in == round)
  (left.size, sure)
}

// The model keeps a plain list of the grains on the tongue, and counts each one down. It learns a
// stand-in's move from its player's board.
test "whole games, with missed rounds, stand-ins and restarts, match a simple model" {
  set_time_limit(2m)
  var rng = random.new(each(0..12))
  (size, rounds) = (rng.between(2, 5), rng.between(3, 12))
  play(() => {
    players = List.filled_by(size, i => joined("player{i}"))
    code = started(players, rounds, pace: :brisk)
    var fuses = List<Int>(), packets = List.filled(size, 12), points = List.filled(size, 0)
    var away = List.filled(size, false), misses = List.filled(size, 0)
    var stand_in_points = List.filled(size, 0), planted = List<Planting>()
    for round in 1..=rounds {
      (before, most) = (fuses.size, fuses.size + 3 * size)
      expect board_of(players[0], code).most_that_could_pop == most
      var predictions = Map<Int, Int>(), stood_in = List.filled(size, false)

      // Each takes a turn to be first, and moves then even if they're away.
      for turn in 0..size {
        i = (round + turn) % size
        if turn == 0 or (not stood_in[i] and rng.chance(0.6)) {
          delays = List.filled_by(
            rng.below(min(3, packets[i]) + 1),
            _ => rng.below(min(2, rounds - round) + 1),
          )
          predictions[i] = rng.below(most / 2 + 1)
          players[i].send(lock(code, round, delays.map(delay => Timer.all[delay]), predictions[i]))
          fuses.extend(delays)
          planted.extend(delays.map(delay => Planting { seat: i, round, pops_in: round + delay }))
          packets[i] -= delays.size
          away[i] = false
        }

        for seat in 0..size {
          if away[seat] and not predictions.has(seat) { stood_in[seat] = true }
        }

        is_over = round == rounds and predictions.size + stood_in.count(it => it) == size
        if not is_over and rng.chance(0.25) {
          away[i] = not away[i]
          players[i].send(if away[i] { step_away(code) } else { come_back(code) })
          if away[i] and not predictions.has(i) { stood_in[i] = true }
        }
      }

      for i, client in players {
        misses[i] = if predictions.has(i) or stood_in[i] { 0 } else { misses[i] + 1 }
        if misses[i] >= 2 { away[i] = true }
        if not stood_in[i] { continue }
        own = board_of(client, code)
        predictions[i] = own.your_prediction
          else own.history[round - 1].outcomes[i].prediction
          else panic("a stand-in predicts")
        grains = own.grains.filter(it => it.player_id == own.your_id and it.planted_in == round)
        fuses.extend(grains.map(grain => grain.pops_in - round))
        planted.extend(grains.map(grain => Planting { seat: i, round, pops_in: grain.pops_in }))
        packets[i] -= grains.size
        expect grains.size <= 3 and packets[i] >= 0 and predictions[i] <= most
        own_share = planted.count(it => it.seat == i and it.pops_in == round)
        expect predictions[i] >= own_share + model_hint(planted, i, round, rounds).1
      }

      // The round is still open if someone hasn't moved, and the moves in it change no hint.
      open = if predictions.size == size { round + 1 } else { round }
      expect hints(players, code) == List.filled_by(size, i => model_hint(planted, i, open, rounds))

      if rng.chance(0.1) {
        kill()
        start([])
      }

      wait(61s)
      (added, popped) = (fuses.size - before, fuses.count(fuse => fuse == 0))
      fuses = fuses.filter(fuse => fuse > 0).map(fuse => fuse - 1)
      for i, prediction in predictions {
        miss = (prediction - popped).abs()
        if predictions.all((_, other) => (other - popped).abs() >= miss) {
          points[i] += 1
          if stood_in[i] { stand_in_points[i] += 1 }
        }
      }

      board = board_of(players[0], code)
      shown = board.history[round - 1]
      expect (shown.added, shown.popped, shown.fizzing) == (added, popped, fuses.size)
      expect shown.outcomes.map(it => it.prediction)
        == List.filled_by(size, i => predictions.get(i))
      expect shown.outcomes.map(it => it.by_stand_in) == stood_in
      expect board.players.map(it => it.is_away) == away.map(it => it and round < rounds)
      expect board.players.map(it => it.points) == points
      expect board.players.map(it => it.stand_in_points) == stand_in_points
      expect board.players.map(it => it.place)
        == points.map(own => 1 + points.count(it => it > own))
      expect board.grains_left == packets[0]
      expect board.is_over == (round == rounds)
      expect hints(players, code)
        == List.filled_by(size, i => model_hint(planted, i, round + 1, rounds))
    }

    expect fuses.is_empty()
    for i, client in players {
      expect client.send(Server.home.show()).past
          .map(it => (it.points, it.stand_in_points, it.place))
        == [(points[i], stand_in_points[i], 1 + points.count(it => it > points[i]))]
    }
  })
}

// The proofs leave out calls that panic, as one would if a count outgrew its type.
test "eight players empty their packets, and the biggest possible pop can be predicted" {
  play(() => {
    players = List.filled_by(8, i => joined("player{i}"))
    code = started(players, rounds: 4)
    for i, timer in [Timer.round_after, :next_round, :now, :now] {
      expect hints(players, code) == List.filled(8, [(0, 0), (21, 0), (42, 21), (0, 0)][i])
      for seat, player in players {
        player.send(lock(code, i + 1, List.filled(3, timer), if i == 2 { 72 - seat } else { 24 }))
      }
    }

    board = board_of(players[7], code)
    expect board.history.map(it => (it.added, it.popped, it.fizzing))
      == [(24, 0, 24), (24, 0, 48), (24, 72, 0), (24, 24, 0)]
    expect board.players.map(it => it.points) == [4, 3, 3, 3, 3, 3, 3, 3]
    expect board.grains.size == 96 and board.grains_left == 0
  })
}
