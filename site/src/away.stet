// Leaving your seat to a stand-in, and taking it back.
import widgets/dialog
import ../../src/board { Board }
import ../../src/play
import ./how_to_play { bluff_warning }

pub view StepAwayButton(code: Str) {
  fn step_away() {
    if await dialog.confirm(
      "Step away from this game?",
      detail: "A stand-in will play for you, and will spend your grains. {bluff_warning} You can come back at any time.",
      accept: "Yes, step away",
      decline: "Keep playing",
    ) {
      await Server.play.step_away(code)
    }
  }

  <button class="ghost" on.click={await step_away()}>"Step away"</button>
}

pub view AwayNotice(code: Str) {
  <div class="away-notice">
    <h2>"A stand-in is playing for you"</h2>
    <button class="primary" on.click={await Server.play.come_back(code)}>"I'm back"</button>
  </div>
}

// For a player who is still to move.
pub view MissWarning(board: Board) {
  if board.history.last() is some(round)
      and round.outcomes.any(it => it.player_id == board.your_id and it.prediction is none) {
    <p class="alert warning miss-warning" role="status">
      "You missed round {round.number}. Miss two in a row, and a stand-in plays for you."
    </p>
  }
}
