// Everyone's timers, which are only known once the game is over.
import extra/data_table
import ../../src/board { Board }
import ./mouth { Chip }
import ./players { StandInMark }
import ./rounds_table { CellLabel, ColumnHeader, rounds_columns }

pub view Plantings(board: Board) {
  live columns = rounds_columns(board)
  live table = data_table.table(board.history, round => "{round.number}", @columns)

  <section class="plantings">
    <h2>"Who planted what"</h2>
    <p class="muted">
      "Each grain is in the round that it was planted, and shows the round that it popped."
    </p>
    <data_table.Table table={@table} label="Who planted what" cards={false} class="rounds">
      view header(index, column) {
        <ColumnHeader table={@table} index={index} column={column}/>
      }
      view cell(round, field) {
        <CellLabel column={@table.column_for(field)}/>
        if field == "number" {
          "{round.number}"
        } else {
          <Planted board={board} player_id={field} round={round.number}/>
          if round.outcomes.any(it => it.player_id == field and it.by_stand_in) { <StandInMark/> }
        }
      }
    </data_table.Table>
  </section>
}

pub view Planted(board: Board, player_id: Str, round: Int) {
  live grains = board.grains
    .filter(grain => grain.player_id == player_id and grain.planted_in == round)
    .sorted_by(grain => grain.pops_in)

  <span class="planted">
    if @grains.is_empty() { <span class="muted">"none"</span> }
    for i, grain in @grains key i {
      <span role="img" aria-label="A grain for round {grain.pops_in}">
        <Chip piece={:timed(grain.timer, grain.pops_in)}/>
      </span>
    }
  </span>
}
