// Opening a game, and its waiting room.
import server/backend { Tx, User }
import ../share/setup { Setup }
import ./chance
import ./codes
import ./game { Game }
import ./state { State }

// Returns the new game's code.
export mutation open(user: User, edit db: State, edit tx: Tx, setup: Setup) -> Text {
  var rng = chance.new_rng(edit tx)
  var code = codes.draw(edit rng)
  while db.games.has(code) { code = codes.draw(edit rng) }
  db.games.insert(code, Game { setup, host_id: user.id, opened: tx.now, player_ids: [user.id] })
  code
}
