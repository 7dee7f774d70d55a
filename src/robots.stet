// Robots fill a small party, or give a newcomer someone to practice with. A stand-in is a robot in
// the seat of a person who is away.
import random { Rng }
import ../share/candy { Move, Timer, Timers, max_per_round, packet_size }
import ./game { Game, Seat, is_robot, robot_prefix }
import ./hint

const names: [Str] = ["Fizzbot", "Zapbot", "Snapbot", "Sourbot", "Mintbot", "Gumbot", "Popbot"]

// Returns a robot that isn't in this game yet. There are enough for every seat but the host's.
pub fn spare_seat(game: Game) -> Seat? {
  claim if result is some(seat) { not game.has_player(seat.player_id) }

  name = try names.first_where(name => not game.has_player("{robot_prefix}{name}"))
  seat_for("{robot_prefix}{name}")
}

// A robot's own name is in its id, whatever number it has had in a game.
pub fn seat_for(robot_id: Str) -> Seat {
  Seat { player_id: robot_id, name: robot_id.strip_prefix(robot_prefix) else panic("it's a robot") }
}

pub fn choose_move(game: Game, player_id: Str, own_moves: [Move], edit rng: Rng) -> Move {
  // A robot is given just what a person in its seat would see.
  proved require every move in own_moves { move.player_id == player_id }

  // Its move is one that the referee accepts.
  claim result.player_id == player_id and result.round == game.round()
  claim candy.grains_planted_by(own_moves, player_id) + result.timers.size <= 12
  claim result.is_spent_by(game.setup.rounds)
  claim result.prediction <= game.most_that_could_pop()
  claim result.by_stand_in == not is_robot(player_id)

  // Its prediction isn't faint, unless they all are, which true_hint.stet rules out.
  claim result.prediction
    >= min(hint.least_possible(game, own_moves, result.timers), game.most_that_could_pop())

  round = game.round()
  timers = choose_timers(game, candy.grains_left(own_moves, player_id), edit rng)
  own_share = hint.own_share(game, own_moves, timers)

  // Without the noise, robots would nearly always agree about the rest.
  rest = max(0.0, rivals_share(game, own_moves) + rng.float() - 0.5).round()
  from_rivals = max(rest.to_int_clamped(0, 99), hint.rivals_sure_to_pop(game, own_moves))
  prediction = min(own_share + from_rivals, game.most_that_could_pop())
  Move { player_id, round, timers, prediction, by_stand_in: not is_robot(player_id) }
}

fn rounds_left(game: Game) -> Int { game.setup.rounds - game.tallies.size }

fn usable_timers(game: Game) -> List<Timer> {
  Timer.all.filter(timer => timer.delay < rounds_left(game))
}

// A robot spreads its packet over the rounds that are left, give or take a grain.
fn choose_timers(game: Game, grains_left: Int, edit rng: Rng) -> Timers {
  most = min(max_per_round, grains_left)
  even_share = min(most, (grains_left + rng.below(rounds_left(game))) / rounds_left(game))
  usable = usable_timers(game)
  List.filled_by(
    (even_share + rng.between(-1, 1)).clamp(0, most),
    _ => usable[rng.below(usable.size)],
  )
}

// How many of its rivals' grains a robot expects to pop, if they choose their timers at random.
fn rivals_share(game: Game, own_moves: [Move]) -> F64 {
  fizzing = F64(hint.rivals_fizzing(game, own_moves))
  chance_of_due = if rounds_left(game) == 1 { 1.0 } else if game.round() == 2 { 0.5 } else { 0.67 }
  usual_move = min(F64(packet_size) / F64(game.setup.rounds), 2.5)
  expected_new = usual_move * F64(game.seats.size - 1)
  fizzing * chance_of_due + expected_new / F64(usable_timers(game).size)
}
