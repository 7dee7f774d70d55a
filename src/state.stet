// What the server saves, and the rules that it follows. Rows are held in memory, and each change is
// synced to a log on disk before the reply is sent.
part state_rules

import server/members
import server/private_rows { Private }
import server/saved_state
import server/store
import ../share/candy { Move }
import ./agreement
import ./game { Game, GameIndexes }
import ./roles { Role }
import ./tongue { Tongue }

// A form shows the message that follows each `where`.
pub type UserName = Text
  where not it.is_blank() and it.char_count() <= 100, "Enter a name of up to 100 characters."

pub type State {
  // By user id. Show these to others, and not email addresses.
  pub names: store.Table<Text, UserName> = store.Table(),
  pub games: store.Table<Text, Game, store.InMemory, GameIndexes> = store.Table(),  // by code

  // By code, and owned by the game. main.stet lists the functions that may look inside.
  pub tongues: store.Table<Text, Private<Tongue>> = store.Table(),
}

pub State is store.Tables

pub fn State.secret_moves(self, code: Str) -> List<Move> { moves_in(@tongues.get(code)) }

fn moves_in(row: Private<Tongue>?) -> List<Move> {
  stored = row else return []
  tongue = stored.read(private_rows.read_as(stored.owner)) else panic("an owner can read its row")
  copy tongue
}

// Every game's totals, locks and clock agree with its moves.
pub spec fn State.is_valid(self) -> Bool {
  every code: Text {
    agreement.holds(@games.row(code), moves_in(@tongues.row(code)))
  }
}

pub proof fn new_state_is_valid() { claim State {}.is_valid() }

pub const database = saved_state.Database<State>.new()

// Users sign in with an email address that they've shown is theirs. Their session is in a cookie.
pub const store_options: saved_state.Options = saved_state.Options {
  members: members.Options {
    token_transport: :cookie,
    names: :confirmed_emails,
    // So that an admin who leaves can be removed by another.
    top_role: Role.admin.rank(),
  },
}

pub State is saved_state.Stored {
  keeps_members = true
  keeps_jobs = true
  staff_role = Role.staff.rank()  // The lowest rank for an export that takes `Staff`.

  // This runs after every change, whichever mutation, job or sign-up made it. If a rule is broken,
  // nothing is saved. state.tests breaks each one on purpose.
  fn rules(before: State, after: State, edit tx: saved_state.Tx) {
    State { names, games: _, tongues: _ } = after  // A new table won't compile until it's here.

    only_own_name = names.all_changes(before.names, (member_id, _, _) => member_id == tx.user_id)
    tx.guard_rule(
      "only staff can set someone else's name",
      only_own_name or tx.role >= Role.staff.rank(),
    )

    // These are in state_rules.stet, and are proved as well.
    keep_hosting_rules(before, after, edit tx)
    keep_seat_rules(before, after, edit tx)
    keep_away_rules(before, after, edit tx)
    keep_move_rules(before, after, edit tx)

    // `invariants` would refuse a change that broke this, and no mutation or job ever makes one.
    if not tx.skips_proof {
      proved require if before.is_valid() { after.is_valid() }
    }
  }

  // This runs after every change too, and a new release runs it on the rows that it finds.
  fn invariants(before: State, after: State, edit checks: saved_state.Checks) {
    games_agree = after.games.all_changes(
      before.games,
      (code, _, now) => agreement.is_kept(now, after.secret_moves(code)),
    )
    checks.guard_rule("a game agrees with its moves", games_agree)

    moves_agree = after.tongues.all_changes(
      before.tongues,
      (code, _, now) => agreement.is_kept(after.games.get(code), moves_in(now)),
    )
    checks.guard_rule("moves agree with their game", moves_agree)
  }
}
