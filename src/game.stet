// The part of a game that all of its players may see. The rules about saved data use its methods as
// well as the code does, so each has a claim of its own.
import time
import server/store
import ../share/candy { max_per_round }
import ../share/scoring { Tally }
import ../share/setup { Setup, max_players, min_players }

pub data Seat { player_id: Text, name: Text }

// No account's id begins with this.
pub const robot_prefix = "robot-"

pub fn is_robot(player_id: Str) -> Bool {
  claim result == player_id.starts_with("robot-")

  player_id.starts_with(robot_prefix)
}

pub data Game {
  setup: Setup,
  host_id: Text,
  opened: Moment,
  seats: List<Seat>,
  is_started: Bool = false,
  tallies: List<Tally> = [],    // One for each round that has popped.
  locked_ids: List<Text> = [],  // Who has moved in the round that's open.
  deadline: Moment? = none,     // It's set by that round's first move.
  rematch_code: Text? = none,
  removed_ids: List<Text> = [],  // The people whom the host has removed.
  away_ids: List<Text> = [],     // The people who have gone away, and haven't come back.
}
  where seats.size <= max_players
    and (seats.size >= min_players or not is_started)
    and tallies.size <= setup.rounds

pub fn Game.has_player(self, player_id: Str) -> Bool {
  claim result == @seats.map(seat => seat.player_id).has(player_id)

  @seats.any(seat => seat.player_id == player_id)
}

pub fn Game.is_full(self) -> Bool { @seats.size >= max_players }

// The round that's open, counting from 1.
pub fn Game.round(self) -> Int {
  claim result - 1 == @tallies.size

  @tallies.size + 1
}

pub fn Game.is_over(self) -> Bool {
  claim result == (@round() > @setup.rounds)

  @tallies.size == @setup.rounds
}

// Nobody is away in a finished game, even if they never came back.
pub fn Game.is_away(self, player_id: Str) -> Bool {
  claim result == (@away_ids.has(player_id) and @tallies.size < @setup.rounds)

  not @is_over() and @away_ids.has(player_id)
}

pub fn Game.with_away(self, player_id: Text) -> Game {
  claim identical(result, Game { ..self, away_ids: result.away_ids })
  claim result.away_ids == @away_ids + [player_id]

  Game { ..self, away_ids: @away_ids + [player_id] }
}

pub fn Game.with_back(self, player_id: Str) -> Game {
  claim identical(result, Game { ..self, away_ids: result.away_ids })
  claim every id: Text {
    result.away_ids.has(id) == (@away_ids.has(id) and id != player_id)
  }

  Game { ..self, away_ids: @away_ids.filter(id => id != player_id) }
}

// Whether they made no move in either of the last two rounds that popped.
pub fn Game.has_missed_twice(self, player_id: Str) -> Bool {
  claim result
    == (@tallies.size >= 2 and every i in @tallies.size - 2..@tallies.size {
      every guess in @tallies[i].guesses { guess.player_id != player_id }
    })

  @tallies.size >= 2
    and @tallies[@tallies.size - 2..].all(
      it => not it.guesses.any(guess => guess.player_id == player_id)
    )
}

pub fn Game.points(self, player_id: Str) -> Int { scoring.points(@tallies, player_id) }

// Players who are tied share a place, and everyone in first place at the end is a winner.
pub fn Game.place(self, player_id: Str) -> Int {
  claim (result == 1) == every seat in @seats { @points(seat.player_id) <= @points(player_id) }

  own = @points(player_id)
  1 + @seats.count(seat => @points(seat.player_id) > own)
}

// This uses only what every player knows, so it gives nothing away.
pub fn Game.most_that_could_pop(self) -> Int {
  claim result == @tallies.sum(it => it.added) - @tallies.sum(it => it.popped) + 3 * @seats.size

  scoring.fizzing(@tallies) + max_per_round * @seats.size
}

pub fn Game.is_out_of_time(self, now: Moment) -> Bool {
  // There's time until the deadline's first instant, and without end if the clock hasn't started.
  claim (not result) == (@deadline is none or (@deadline is some(end) and now < end))

  @deadline is some(end) and now >= end
}

// Games are kept for good, so this limits what one account can store. It's a game a minute for
// over eight hours.
pub const max_games_a_day = 500

// Who opened a game, and on which day in UTC.
pub fn Game.host_and_day(self) -> (Text, time.Date) {
  claim result.0 == @host_id and result.1 == time.date(@opened)

  (@host_id, time.date(@opened))
}

pub data GameIndexes {
  player: store.Index<Text>,
  deadline: store.Due,
  host_and_day: store.Index<(Text, time.Date)>,
  rematch: store.Index<Text>,
}

pub GameIndexes is store.Indexes<Text, Game> {
  fn add_keys(edit self, _code: Text, game: Game) {
    claim every id: Text {
      @player.has(id) == ((old @player).has(id) or game.has_player(id))
    }

    claim every key: (Text, time.Date) {
      @host_and_day.has(key) == ((old @host_and_day).has(key) or key == game.host_and_day())
    }

    claim every code: Text {
      @rematch.has(code) == ((old @rematch).has(code) or game.rematch_code == code)
    }

    for seat in game.seats { @player.add(seat.player_id) }
    @deadline.add(game.deadline)
    @host_and_day.add(game.host_and_day())
    if game.rematch_code is some(code) { @rematch.add(code) }
  }
}
