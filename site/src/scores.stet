// Everyone's points, and who the round is waiting for.
import avatar { Avatar }
import icons { Icon }
import ../../src/board { Board }
import ./players { PlayerName, RobotBadge }

pub view Scores(board: Board) {
  <ul class="scores" aria-label="Scores">
    for player in board.players {
      <li class.you={player.id == board.your_id}>
        <Avatar name={player.name}/>
        <div>
          <PlayerName name={player.name}/>
          <small class.success={player.has_locked}>
            if player.has_locked {
              <Icon name={icons.lock}/>"Locked in"
            } else if player.is_away {
              "Waiting"
            } else {
              "Thinking"
            }
          </small>
          if player.is_robot { <RobotBadge/> }
          if player.is_away { <span class="badge warning away">"Away"</span> }
        </div>
        <strong aria-label={player.points.with_noun("point", "points")} role="img">
          "{player.points}"
        </strong>
      </li>
    }
  </ul>
}
