// What a host chooses when they open a game. A form shows the message that follows each `where`.

pub const min_rounds = 3
pub const max_rounds = 12
pub const min_players = 2
pub const max_players = 8

pub type Title = Text
  where not it.is_blank() and it.char_count() <= 40, "Enter a name of up to 40 characters."

pub type Length = Int where min_rounds <= it <= max_rounds, "Choose from 3 to 12 rounds."

// How long the others have, once the first person has locked in.
pub table Pace | time_to_move: Duration | label: Str {
  brisk        | 1m                     | "1 minute"
  easy         | 5m                     | "5 minutes"
  slow         | 24h                    | "1 day"
}

pub data Setup { title: Title, rounds: Length, pace: Pace }

// The server and the page both say this.
pub const removed_notice = "The host removed you from this game."
