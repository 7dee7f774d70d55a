// All that the referee may write in a game's public half. Nothing here is given the moves, so all
// that can depend on them is the tally of a round that pops, which src/agreement.stet pins down.
import ./game { Game, Seat, is_robot }

// `after` is what `before` has to become when `player_id` locks in.
pub spec fn shows_lock(before: Game, after: Game, player_id: Text, now: Moment) -> Bool {
  locked_ids = with_automatic_locks(before.locked_ids + [player_id], before.seats, before.away_ids)
  shows_locks(before, after, locked_ids, now)
}

// `after` is what `before`, which lists someone as newly away, has to become as they go.
pub spec fn shows_step_away(before: Game, after: Game, now: Moment) -> Bool {
  if before.deadline is none or before.is_out_of_time(now) { return identical(after, before) }
  shows_locks(
    before,
    after,
    with_automatic_locks(before.locked_ids, before.seats, before.away_ids),
    now,
  )
}

pub spec fn shows_locks(before: Game, after: Game, locked_ids: [Text], now: Moment) -> Bool {
  opaque

  if every seat in before.seats { locked_ids.has(seat.player_id) } {
    return shows_pop(before, after)
  }

  after.locked_ids == locked_ids
    and after.deadline == (before.deadline else (now + before.setup.pace.time_to_move))
    and identical(after, Game { ..before, locked_ids: after.locked_ids, deadline: after.deadline })
}

// `after` is what `before` has to become when its open round pops.
pub spec fn shows_pop(before: Game, after: Game) -> Bool {
  after.tallies.size == before.tallies.size + 1
    and after.tallies.starts_with(before.tallies)
    and identical(after, Game { ..before, tallies: after.tallies, locked_ids: [], deadline: none })
}

// `after` is what `before` has to become when its clock runs out. The round pops, and the people
// who have now missed two in a row are away.
pub spec fn shows_time_up(before: Game, after: Game) -> Bool {
  gone_ids = before.seats
    .map(seat => seat.player_id)
    .filter(id => not is_robot(id) and not before.away_ids.has(id) and after.has_missed_twice(id))
  after.away_ids == before.away_ids + gone_ids
    and shows_pop(Game { ..before, away_ids: after.away_ids }, after)
}

// Adds the robots and stand-ins that aren't in `locked_ids` yet, in the order of their seats.
pub spec fn with_automatic_locks(locked_ids: [Text], seats: [Seat], away_ids: [Text]) -> [Text] {
  last = seats.last() else return locked_ids
  others = with_automatic_locks(locked_ids, seats[..seats.size - 1], away_ids)
  if (is_robot(last.player_id) or away_ids.has(last.player_id)) and not others.has(last.player_id) {
    others + [last.player_id]
  } else {
    others
  }
}

// These rules leave the referee no freedom in which to hide a message, apart from the new tally.
pub proof fn leave_no_choice(before: Game, one: Game, other: Game, player_id: Text, now: Moment) {
  require (shows_lock(before, one, player_id, now) and shows_lock(before, other, player_id, now))
    or (shows_step_away(before, one, now) and shows_step_away(before, other, now))
    or (shows_time_up(before, one) and shows_time_up(before, other))
  claim one.tallies.size == other.tallies.size
  claim if one.tallies.last() == other.tallies.last() { one == other }
}
