// A game that has started.
import icons { Icon }
import ../../share/codes
import ../../src/board { Board }
import ./countdown { Countdown }
import ./finale { Finale }
import ./history { History }
import ./how_to_play { HowToPlayButton }
import ./layout { Shell }
import ./move_form { YourTurn }
import ./plantings { Plantings }
import ./reveal { Reveal }
import ./scores { Scores }
import ./tongue_panel { TonguePanel, open_round }

view BoardScreen(code: Text) at "/games/{code}" in Shell {
  live board = await Server.board.show(codes.tidy(code))

  // The latest round stays on the screen until the player goes on from it.
  var rounds_seen = if @board.is_over { @board.history.size } else { 0 }
  live unseen = if @board.history.size > @rounds_seen { @board.history.last() } else { none }

  // The move's form is long, so on a phone whatever takes its place could be out of view.
  live moment = (@board.history.size, @rounds_seen, @board.your_prediction)
  task show_the_top {
    restart on @moment

    Window.scroll_into_view("board-top")
  }

  <title>{@board.setup.title}</title>
  <BoardHeader board={@board}/>
  if not @board.is_over { <Scores board={@board}/> }
  <div class="play-area" tabindex="-1">
    if @board.your_prediction is some(prediction) {
      <LockedIn board={@board} prediction={prediction}/>
    } else if @unseen is some(round) {
      <Reveal
        key={round.number}
        board={@board}
        round={round}
        on.done={@rounds_seen = round.number}
      />
    } else if @board.is_over {
      <Finale board={@board}/>
    } else {
      <YourTurn key={open_round(@board)} board={@board}/>
    }
  </div>
  if @board.is_over { <Plantings board={@board}/> }
  <History board={@board}/>
}

view BoardHeader(board: Board) {
  <header id="board-top" class="board-header">
    <hgroup>
      <h1>{board.setup.title}</h1>
      <p>
        if board.is_over {
          "Game over"
        } else {
          "Round {open_round(board)} of {board.setup.rounds}"
        }
      </p>
    </hgroup>
    if board.deadline is some(deadline) {
      <Countdown deadline={deadline}/>
    } else if not board.is_over {
      <p class="no-countdown">"The clock starts when someone locks in"</p>
    }
    <HowToPlayButton/>
  </header>
}

view LockedIn(board: Board, prediction: Int) {
  live awaited = board.players.filter(player => not player.has_locked).map(player => player.name)

  <TonguePanel board={board}/>
  <div class="card locked-in">
    <Icon name={icons.lock}/>
    <h2>"You're locked in"</h2>
    <p>"You predicted"</p>
    <p class="big-number">"{prediction}"</p>
    <p role="status">"Waiting for {@awaited.join(", ")}"</p>
    <p class="muted">
      "You have {board.grains_left.with_noun("grain", "grains")} left in your packet."
    </p>
  </div>
}
