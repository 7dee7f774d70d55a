// The totals and predictions of every round so far, newest first.
import extra/data_table { Column }
import ../../src/board { Board, Outcome }
import ./players { StandInMark }
import ./rounds_table { CellLabel, ColumnHeader, rounds_columns }

fn total_columns() -> List<Column> {
  [
    data_table.column("added", "Added", sortable: false),
    data_table.column("popped", "Popped", sortable: false),
    data_table.column("fizzing", "Fizzing", sortable: false),
  ]
}

pub view History(board: Board) {
  live columns = rounds_columns(board, total_columns())
  live table = data_table.table(board.history.reversed(), round => "{round.number}", @columns)

  <section class="history">
    <h2>"Round by round"</h2>
    <p class="muted">"Under each name is that player's prediction. A star marks a point."</p>
    <data_table.Table
      table={@table}
      label="Round by round"
      cards={false}
      class="rounds"
      empty="The totals appear once everyone has locked in."
    >
      view header(index, column) {
        <ColumnHeader table={@table} index={index} column={column}/>
      }
      view cell(round, field) {
        <CellLabel column={@table.column_for(field)}/>
        if round.outcomes.first_where(it => it.player_id == field) is some(outcome) {
          <PredictionCell outcome={outcome}/>
        } else {
          {@table.cell_text(round, field)}
        }
      }
    </data_table.Table>
  </section>
}

view PredictionCell(outcome: Outcome) {
  match outcome.prediction {
    none => <span class="muted">"missed"</span>
    some(prediction) if outcome.has_point => <span class="scored">
      <span role="img" aria-label="Point">"★"</span>" {prediction}"
    </span>
    some(prediction) => "{prediction}"
  }
  if outcome.by_stand_in { <StandInMark/> }
}
