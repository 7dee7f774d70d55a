// How a saved game may change. `State.rules` asks these about every change, with the game as it was
// and as it now is. That's none before the game is opened, and after it's cancelled.
import ./game { Game, is_robot }
import ./seat_names { key_of }

pub fn is_host_in_charge(was: Game?, now: Game?, user_id: Str) -> Bool {
  match (was, now) {
    (none, none) => true
    (none, some(game)) | (some(game), none) => game.host_id == user_id
    (some(before), some(after)) => {
      after.host_id == before.host_id
        and (after.is_started == before.is_started or before.host_id == user_id)
        and (after.setup == before.setup or before.host_id == user_id)
    }
  }
}

pub fn is_seated_willingly(was: Game?, now: Game?, user_id: Str) -> Bool {
  after = now else return true
  after.seats.all(seat => {
    seat.player_id == user_id
      or (is_robot(seat.player_id) and after.host_id == user_id)
      or (was is some(before) and before.seats.has(seat))
  })
}

pub fn is_unseated_fairly(was: Game?, now: Game?, user_id: Str) -> Bool {
  (some(before), some(after)) = (was, now) else return true
  before.host_id == user_id
    or before.seats.all(seat => seat.player_id == user_id or after.seats.has(seat))
}

// Whether each person who loses their seat to someone else is listed as removed, and a person who
// is listed stays so and gets no seat.
pub fn keeps_removed_out(was: Game?, now: Game?, user_id: Str) -> Bool {
  (some(before), some(after)) = (was, now) else return true
  are_listed = before.seats.all(seat => {
    id = seat.player_id
    after.has_player(id) or id == user_id or is_robot(id) or after.removed_ids.has(id)
  })

  stay_out = after.seats.all(seat => {
    id = seat.player_id
    before.has_player(id) or is_robot(id) or not before.removed_ids.has(id)
  })

  are_listed and stay_out and after.removed_ids.starts_with(before.removed_ids)
}

// Whether whoever is newly listed as removed is a person whom the host has left with no seat.
pub fn is_barred_fairly(was: Game?, now: Game?, user_id: Str) -> Bool {
  after = now else return true
  before = was else return after.removed_ids.is_empty()
  before.removed_ids.size <= after.removed_ids.size
    and after.removed_ids[before.removed_ids.size..].all(
      id => before.host_id == user_id and not is_robot(id) and not after.has_player(id)
    )
}

// Whether the host has kept their seat, and no person has gained a second.
pub fn keeps_seats_sound(was: Game?, now: Game?) -> Bool {
  after = now else return true
  (after.has_player(after.host_id)
      or (was is some(before) and not before.has_player(before.host_id)))
    and after.seats.all(seat => {
      is_robot(seat.player_id)
        or seats_held(now, seat.player_id) <= max(1, seats_held(was, seat.player_id))
    })
}

fn seats_held(saved: Game?, player_id: Str) -> Int {
  game = saved else return 0
  game.seats.count(seat => seat.player_id == player_id)
}

// Whether each seat is as it was, or else is a newcomer's, with a name that no other seat has.
// Games from before this rule may have namesakes.
pub fn keeps_names_apart(was: Game?, now: Game?) -> Bool {
  after = now else return true
  after.seats.all(seat => {
    if was is some(before) and before.has_player(seat.player_id) {
      before.seats.has(seat)
    } else {
      after.seats.count(other => key_of(other.name) == key_of(seat.name)) == 1
    }
  })
}

pub fn stays_as_started(was: Game?, now: Game?) -> Bool {
  before = was else return true
  if not before.is_started { return true }
  now is some(after)
    and after.is_started
    and after.seats == before.seats
    and after.setup == before.setup
}

// Whether whoever is newly away has stepped away from a game that they're playing, or is a person
// who has just missed a second round in a row, and whoever is back has chosen that.
pub fn is_away_fairly(was: Game?, now: Game?, user_id: Str) -> Bool {
  after = now else return true
  before = was else return after.away_ids.is_empty()
  is_under_way = before.is_started and not before.is_over()
  has_popped = after.tallies.size > before.tallies.size
  went_fairly = after.away_ids.all(id => {
    has_chosen = id == user_id and is_under_way
    has_lapsed = has_popped and not is_robot(id) and after.has_missed_twice(id)
    before.away_ids.has(id) or (before.has_player(id) and (has_chosen or has_lapsed))
  })

  went_fairly and before.away_ids.all(id => after.away_ids.has(id) or id == user_id)
}

// Whether a game's rematch is as it was, or else is `next`, which one of its players has just
// opened.
pub fn is_rematched_fairly(was: Game?, now: Game?, next: Game?, user_id: Str) -> Bool {
  after = now else return true
  if after.rematch_code == was?.rematch_code { return true }
  after.is_over()
    and after.has_player(user_id)
    and next is some(opened)
    and opened.setup == after.setup
}
