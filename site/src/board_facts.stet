// What follows from a board, for the views that draw it.
import ../../share/candy { Timer }
import ../../src/board { Board }

pub fn open_round(board: Board) -> Int { board.history.size + 1 }

pub fn are_you_away(board: Board) -> Bool {
  board.players.any(player => player.id == board.your_id and player.is_away)
}

// How many of your grains pop that long after the open round, counting those in `draft`, which
// you've chosen and not yet locked in.
pub fn own_due(board: Board, draft: [Timer], due: Timer) -> Int {
  round = open_round(board) + due.delay
  board.grains.count(grain => grain.player_id == board.your_id and grain.pops_in == round)
    + draft.count(timer => timer == due)
}
