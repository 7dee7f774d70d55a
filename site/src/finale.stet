// The end of a game: who won, and where everyone finished.
import avatar { Avatar }
import icons { Icon }
import router
import ../../share/setup { removed_notice }
import ../../src/board { Board, Player }
import ../../src/lobby
import ./players { PlayerName, Points, RobotBadge }

pub view Finale(board: Board) {
  live standings = board.players.sorted_by(player => player.place)
  live winners = @standings.filter(player => player.place == 1)
  live popped = board.history.sum(round => round.popped)

  <div class="stage winners">
    <Icon name={icons.trophy}/>
    <h2>{headline(@winners, board.your_id)}</h2>
    <p>"{@popped.with_noun("grain", "grains")} popped in {board.setup.rounds} rounds."</p>
  </div>
  <div class="card stack">
    <h2>"Final standings"</h2>
    <ol class="list standings">
      for player in @standings { <Standing board={board} player={player}/> }
    </ol>
    <RematchButton board={board}/>
  </div>
}

view RematchButton(board: Board) {
  label: Text = match board.rematch {
    :not_opened => "Play again"
    :waiting(host_name) => "Join {host_name}'s rematch"
    :joined => "Go to the rematch"
    :removed => removed_notice
    :missed => "The rematch has started without you"
  }

  <button
    class="primary large"
    disabled={board.rematch is :removed | :missed}
    on.click={
      code = await Server.lobby.rematch(board.code)
      router.push("/join/{code}")
    }
  >
    {label}
  </button>
}

view Standing(board: Board, player: Player) {
  live planted = board.grains.count(grain => grain.player_id == player.id)
  live exact = board.history.count(round => {
    round.outcomes.any(it => it.player_id == player.id and it.prediction == round.popped)
  })

  <li>
    <span class="place" class.first={player.place == 1}>"{player.place}"</span>
    <Avatar name={player.name}/>
    <div>
      <div class="row">
        <PlayerName name={player.name}/>
        if player.is_robot { <RobotBadge/> }
      </div>
      <small>"{@planted} planted, {@exact} spot on"</small>
    </div>
    <strong><Points total={player.points} by_stand_in={player.stand_in_points}/></strong>
  </li>
}

fn headline(winners: [Player], your_id: Str) -> Text {
  others = winners.filter(player => player.id != your_id).map(player => player.name)
  if others.size == winners.size {
    return if others.size == 1 { "{others[0]} wins!" } else { "{listed(others)} share the win!" }
  }

  if others.is_empty() { "You win!" } else { "You share the win with {listed(others)}!" }
}

fn listed(names: [Text]) -> Text {
  last = names.last() else return ""
  if names.size == 1 { last } else { "{names[..names.size - 1].join(", ")} and {last}" }
}

expect listed(["Ann", "Bo", "Cy"]) == "Ann, Bo and Cy"
