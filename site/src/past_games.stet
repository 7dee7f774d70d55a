// Someone's record, and the games that make it up.
import locale
import extra/data_table
import ../../src/home { PastGame }
import ./players { Points }

pub view PastGames(games: List<PastGame>) {
  live columns = [
    data_table.column("title", "Game"),
    data_table.column("opened", "Date"),
    data_table.column("place", "Place"),
    data_table.column("points", "Points"),
  ]
  live table = data_table.table(games, game => game.code, @columns)
  live stand_in_points = games.sum(game => game.stand_in_points)

  <section class="past-games">
    <h2>"Finished games"</h2>
    <dl class="stats">
      <div><dt>"Played"</dt><dd>"{games.size}"</dd></div>
      <div><dt>"Won or shared"</dt><dd>"{games.count(game => game.place == 1)}"</dd></div>
      <div>
        <dt>"Points"</dt>
        <dd>"{games.sum(game => game.points)}"</dd>
        if @stand_in_points > 0 { <dd>"{@stand_in_points} by stand-in"</dd> }
      </div>
    </dl>
    <data_table.Table table={@table} label="Finished games">
      view cell(game, field) {
        match field {
          "title" => <a class="row-link" href="/games/{game.code}">{game.title}</a>
          "opened" => "{locale.date_time(game.opened)}"
          "place" => <span class.scored={game.place == 1}>"{game.place} of {game.players}"</span>
          "points" if game.stand_in_points > 0 => <Points
            total={game.points}
            by_stand_in={game.stand_in_points}
          />
          else => "{@table.cell_text(game, field)}"
        }
      }
    </data_table.Table>
    if @table.page_count > 1 { <data_table.Footer table={@table}/> }
  </section>
}
