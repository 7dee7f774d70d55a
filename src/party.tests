// Helpers for scenes in which several friends share a game.
import calls { ExportCall, Seen }
import server/scenarios { TestClient }
import ../share/candy { Timers }
import ../share/setup { Length, Pace, Setup }
import ./board { Board }
import ./lobby
import ./play

// Opens a game whose host is the first of `players`, seats the rest and then any robots, and
// returns its code.
pub fn gathered(
  players: [TestClient],
  rounds: Length = 3,
  pace: Pace = :easy,
  robots: Int = 0,
) -> Text {
  code = players[0].send(Server.lobby.open(Setup { title: "Friday fizz", rounds, pace }))
  for player in players[1..] { player.send(Server.lobby.sit_down(code)) }
  for _ in 0..robots { players[0].send(Server.lobby.add_robot(code)) }
  code
}

pub fn started(
  players: [TestClient],
  rounds: Length = 3,
  pace: Pace = :easy,
  robots: Int = 0,
) -> Text {
  code = gathered(players, rounds, pace, robots)
  players[0].send(starting(players[0], code))
  code
}

// The call that starts a game, from its waiting room as `viewer` sees it now.
pub fn starting(viewer: TestClient, code: Str) -> ExportCall<()> {
  Server.lobby.start(Seen.of(viewer.send(Server.lobby.room(code))))
}

pub fn names(client: TestClient, code: Str) -> List<Text> {
  client.send(Server.lobby.room(code)).guests.map(guest => guest.name)
}

pub fn id_in_seat(client: TestClient, code: Str, seat: Int) -> Text {
  copy client.send(Server.lobby.room(code)).guests[seat].id
}

pub fn board_of(client: TestClient, code: Str) -> Board { client.send(Server.board.show(code)) }

pub fn lock(code: Str, round: Int, timers: Timers, prediction: Int) -> ExportCall<()> {
  Server.play.lock_in(code, round, timers, prediction)
}

pub fn step_away(code: Str) -> ExportCall<()> { Server.play.step_away(code) }

pub fn come_back(code: Str) -> ExportCall<()> { Server.play.come_back(code) }

// Everyone locks in, in the order of `players`, with their own list of timers.
pub fn play_round(players: [TestClient], code: Str, round: Int, timers: [Timers]) {
  for seat, player in players { player.send(lock(code, round, timers[seat], 0)) }
}

// Everyone plants nothing and predicts 0, in the order of `players`.
pub fn pass_round(players: [TestClient], code: Str, round: Int) {
  for player in players { player.send(lock(code, round, [], 0)) }
}

// Everyone passes in all of a game's three rounds.
pub fn pass_whole_game(players: [TestClient], code: Str) {
  for round in 1..=3 { pass_round(players, code, round) }
}

// Returns the code of a game of three rounds in which nothing was planted, and everyone tied.
pub fn finished(players: [TestClient]) -> Text {
  code = started(players)
  pass_whole_game(players, code)
  code
}

// Returns what the server tells `client` when it refuses `call`, or none if it doesn't.
pub fn refusal<T: Owned>(client: TestClient, call: ExportCall<T>) -> Text? {
  _ = client.send(call) catch error { return error.message }
  none
}
