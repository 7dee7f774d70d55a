// What the server saves, and the rules that it follows. Rows are held in memory, and each change is
// synced to a log on disk before the reply is sent.
import server/members
import server/private_rows { Private }
import server/saved_state
import server/store
import ../share/candy { Move }
import ./agreement
import ./game { Game, GameIndexes, max_games_a_day }
import ./game_rules
import ./roles { Role }
import ./round_rules
import ./tongue { Tongue }

// A form shows the message that follows each `where`.
pub type UserName = Text
  where not it.is_blank() and it.char_count() <= 100, "Enter a name of up to 100 characters."

pub type State {
  // By user id. Show these to others, and not email addresses.
  pub names: store.Table<Text, UserName> = store.Table(),
  pub games: store.Table<Text, Game, store.InMemory, GameIndexes> = store.Table(),  // by code

  // By code, and owned by the game. main.stet lists the functions that may look inside.
  pub tongues: store.Table<Text, Private<Tongue>> = store.Table(),
}

pub State is store.Tables

pub fn State.secret_moves(self, code: Str) -> List<Move> { moves_in(@tongues.get(code)) }

fn moves_in(row: Private<Tongue>?) -> List<Move> {
  stored = row else return []
  tongue = stored.read(private_rows.read_as(stored.owner)) else panic("an owner can read its row")
  copy tongue
}

// Returns `game`'s rematch, if it was opened by the change from `before` to `after`.
fn new_rematch(before: State, after: State, game: Game?) -> Game? {
  code = try game?.rematch_code
  if before.games.has(code) { none } else { after.games.get(code) }
}

// Every game's totals, locks and clock agree with its moves.
pub spec fn State.is_valid(self) -> Bool {
  every code: Text {
    agreement.holds(@games.row(code), moves_in(@tongues.row(code)))
  }
}

pub proof fn new_state_is_valid() { claim State {}.is_valid() }

pub const database = saved_state.Database<State>.new()

// Users sign in with an email address that they've shown is theirs. Their session is in a cookie.
pub const store_options: saved_state.Options = saved_state.Options {
  members: members.Options {
    token_transport: :cookie,
    names: :confirmed_emails,
    // So that an admin who leaves can be removed by another.
    top_role: Role.admin.rank(),
  },
}

pub State is saved_state.Stored {
  keeps_members = true
  keeps_jobs = true
  staff_role = Role.staff.rank()  // The lowest rank for an export that takes `Staff`.

  // This runs after every change, whichever mutation, job or sign-up made it. If a rule is broken,
  // nothing is saved. state.tests breaks each one on purpose.
  fn rules(before: State, after: State, edit tx: saved_state.Tx) {
    State { names, games, tongues } = after

    only_own_name = names.all_changes(before.names, (member_id, _, _) => member_id == tx.user_id)
    tx.guard_rule(
      "only staff can set someone else's name",
      only_own_name or tx.role >= Role.staff.rank(),
    )

    // `stet prove` shows that no mutation or job can break any of the rest.
    by_host = games.all_changes(
      before.games,
      (_, was, now) => game_rules.is_host_in_charge(was, now, tx.user_id),
    )
    kept_by_host = tx.keeps_rule("only its host opens, sets up, starts or cancels a game", by_host)
    proved require kept_by_host

    is_dated = games.all_changes(
      before.games,
      (_, was, now) => now is none or now?.opened == (was?.opened else tx.now),
    )
    is_within_limit = games.all_new_values(
      before.games,
      it => it.host_and_day(),
      key => games.count_by(it => it.host_and_day, key) <= max_games_a_day,
    )
    kept_limit = tx.keeps_rule("nobody opens too many games in a day", is_dated and is_within_limit)
    proved require kept_limit

    willingly = games.all_changes(
      before.games,
      (_, was, now) => game_rules.is_seated_willingly(was, now, tx.user_id),
    )
    kept_willingly = tx.keeps_rule("only you can take a seat in your name", willingly)
    proved require kept_willingly

    fairly = games.all_changes(
      before.games,
      (_, was, now) => game_rules.is_unseated_fairly(was, now, tx.user_id),
    )
    kept_fairly = tx.keeps_rule("only the host removes someone else", fairly)
    proved require kept_fairly

    for_good = games.all_changes(
      before.games,
      (_, was, now) => game_rules.keeps_removed_out(was, now, tx.user_id),
    )
    kept_for_good =
      tx.keeps_rule("a person who was removed never sits in that game again", for_good)
    proved require kept_for_good

    only_removed = games.all_changes(
      before.games,
      (_, was, now) => game_rules.is_barred_fairly(was, now, tx.user_id),
    )
    kept_only_removed =
      tx.keeps_rule("only a person whom the host removes is kept out", only_removed)
    proved require kept_only_removed

    soundly =
      games.all_changes(before.games, (_, was, now) => game_rules.keeps_seats_sound(was, now))
    kept_soundly = tx.keeps_rule("the host has a seat, and no person has two", soundly)
    proved require kept_soundly

    apart = games.all_changes(before.games, (_, was, now) => game_rules.keeps_names_apart(was, now))
    kept_apart = tx.keeps_rule("a new seat's name is unlike the others, and never changes", apart)
    proved require kept_apart

    as_started =
      games.all_changes(before.games, (_, was, now) => game_rules.stays_as_started(was, now))
    kept_as_started = tx.keeps_rule(
      "a game that has started keeps its players, its length and its clock",
      as_started,
    )
    proved require kept_as_started

    by_choice = games.all_changes(
      before.games,
      (_, was, now) => game_rules.is_away_fairly(was, now, tx.user_id),
    )
    kept_by_choice = tx.keeps_rule("nobody else sends you away, or brings you back", by_choice)
    proved require kept_by_choice

    are_linked = games.all_changes(before.games, (code, was, now) => {
      game_rules.is_rematched_fairly(was, now, new_rematch(before, after, now), tx.user_id)
        and (was is not none or before.games.count_by(it => it.rematch, code) == 0)
    })

    kept_are_linked =
      tx.keeps_rule("a game leads only to a rematch that one of its players opened", are_linked)
    proved require kept_are_linked

    are_final = tongues.all_changes(
      before.tongues,
      (_, was, now) => round_rules.keeps_moves(moves_in(was), moves_in(now)),
    )
    kept_are_final = tx.keeps_rule("a move is never changed or taken back", are_final)
    proved require kept_are_final

    are_fair = tongues.all_changes(before.tongues, (code, was, now) => {
      round_rules.adds_fair_moves(
        moves_in(was),
        moves_in(now),
        before.games.get(code),
        tx.user_id,
        tx.now,
      )
    })

    kept_are_fair =
      tx.keeps_rule("you make only your own move, in the open round, and it pops in time", are_fair)
    proved require kept_are_fair

    are_marked = tongues.all_changes(before.tongues, (code, was, now) => {
      round_rules.stands_in_fairly(
        moves_in(was),
        moves_in(now),
        before.games.get(code),
        games.get(code),
        tx.user_id,
      )
    })

    kept_are_marked = tx.keeps_rule(
      "a stand-in moves only for someone who is away, is marked, and never starts a clock",
      are_marked,
    )
    proved require kept_are_marked

    are_true = games.all_changes(
      before.games,
      (code, was, now) => round_rules.pops_truly(was, now, after.secret_moves(code), tx.now),
    )
    kept_are_true =
      tx.keeps_rule("a round pops only when it's due, and its totals are true and final", are_true)
    proved require kept_are_true

    is_full_time =
      games.all_changes(before.games, (_, was, now) => round_rules.keeps_clock(was, now, tx.now))
    kept_is_full_time =
      tx.keeps_rule("a round's clock gives the full time, and is never moved", is_full_time)
    proved require kept_is_full_time

    // `invariants` would refuse a change that broke this, and no mutation or job ever makes one.
    if not tx.skips_proof {
      proved require if before.is_valid() { after.is_valid() }
    }
  }

  // This runs after every change too, and a new release runs it on the rows that it finds.
  fn invariants(before: State, after: State, edit checks: saved_state.Checks) {
    games_agree = after.games.all_changes(
      before.games,
      (code, _, now) => agreement.is_kept(now, after.secret_moves(code)),
    )
    checks.guard_rule("a game agrees with its moves", games_agree)

    moves_agree = after.tongues.all_changes(
      before.tongues,
      (code, _, now) => agreement.is_kept(after.games.get(code), moves_in(now)),
    )
    checks.guard_rule("moves agree with their game", moves_agree)
  }
}
