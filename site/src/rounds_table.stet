// The parts of a table that has a row for each round, and a column for each player. Give the table
// the class `rounds`.
import extra/data_table { Column }
import ../../src/board { Board, PoppedRound }
import ./players { PlayerName }

// The round's number, any `totals`, and then each player, whose field is their id.
pub fn rounds_columns(board: Board, totals: List<Column> = []) -> List<Column> {
  players = board.players.map(
    it => data_table.column(it.id, it.name, numeric: true, cell_class: "player", has_data: false)
  )
  [data_table.column("number", "Round", sortable: false)].list() + totals + players
}

pub view ColumnHeader(table: data_table.table<PoppedRound>, index: Int, column: Column) {
  if column.has_data {
    <data_table.Header table={table} index={index} column={column}/>
  } else {
    <th scope="col" class="player"><PlayerName name={column.label}/></th>
  }
}

// On a phone this takes the place of the column's header.
pub view CellLabel(column: Column?) {
  if column is some(shown) {
    <span class="cell-label"><PlayerName name={shown.label}/></span>
  }
}
