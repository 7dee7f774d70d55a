// A game that has started.
import icons { Icon }
import ../../share/codes
import ../../src/board { Board }
import ./away { AwayNotice, MissWarning, StepAwayButton }
import ./countdown { Countdown }
import ./finale { Finale }
import ./history { History }
import ./how_to_play { HowToPlayButton }
import ./layout { Shell }
import ./move_form { YourTurn }
import ./plantings { Planted, Plantings }
import ./reveal { Reveal }
import ./scores { Scores }
import ./tongue_panel { TonguePanel, open_round }

view BoardScreen(code: Text) at "/games/{code}" in Shell {
  live board = await Server.board.show(codes.tidy(code))
  live is_away = @board.players.any(player => player.id == @board.your_id and player.is_away)

  // The latest round stays on the screen until the player goes on from it.
  var rounds_seen = if @board.is_over { @board.history.size } else { 0 }
  live unseen = if @board.history.size > @rounds_seen { @board.history.last() } else { none }

  // The move's form is long, so on a phone whatever takes its place could be out of view.
  live moment = (@board.history.size, @rounds_seen, @board.your_prediction, @is_away)
  task show_the_top {
    restart on @moment

    Window.scroll_into_view("board-top")
  }

  <title>{@board.setup.title}</title>
  <BoardHeader board={@board} is_away={@is_away}/>
  if not @board.is_over { <Scores board={@board}/> }
  if not @board.is_over and @board.your_prediction is none {
    if not @is_away {
      <MissWarning board={@board}/>
    } else if @unseen is not none {
      <div class="card"><AwayNotice code={@board.code}/></div>
    }
  }
  <div class="play-area" tabindex="-1">
    if @board.your_prediction is some(prediction) {
      <LockedIn board={@board} prediction={prediction} is_away={@is_away}/>
    } else if @unseen is some(round) {
      <Reveal
        key={round.number}
        board={@board}
        round={round}
        on.done={@rounds_seen = round.number}
      />
    } else if @board.is_over {
      <Finale board={@board}/>
    } else if @is_away {
      <TonguePanel board={@board}/>
      <div class="card locked-in">
        <AwayNotice code={@board.code}/>
        <p class="muted">"It locks in along with the round's first person."</p>
      </div>
    } else {
      <YourTurn key={open_round(@board)} board={@board}/>
    }
  </div>
  if @board.is_over { <Plantings board={@board}/> }
  <History board={@board}/>
}

view BoardHeader(board: Board, is_away: Bool) {
  <header id="board-top" class="board-header">
    <hgroup>
      <h1>{board.setup.title}</h1>
      <p>
        if board.is_over {
          "Game over"
        } else {
          "Round {open_round(board)} of {board.setup.rounds}"
        }
      </p>
    </hgroup>
    if board.deadline is some(deadline) {
      <Countdown deadline={deadline}/>
    } else if not board.is_over {
      <p class="no-countdown">"The clock starts when someone locks in"</p>
    }
    if not board.is_over and not is_away { <StepAwayButton code={board.code}/> }
    <HowToPlayButton/>
  </header>
}

view LockedIn(board: Board, prediction: Int, is_away: Bool) {
  live awaited = board.players.filter(player => not player.has_locked).map(player => player.name)

  <TonguePanel board={board}/>
  <div class="card locked-in">
    if is_away { <AwayNotice code={board.code}/> }
    <Icon name={icons.lock}/>
    if board.is_locked_by_stand_in {
      <h2>"Your stand-in has locked in"</h2>
      <p>
        "It planted " <Planted board={board} player_id={board.your_id} round={open_round(board)}/>
      </p>
      <p>"It predicted"</p>
    } else {
      <h2>"You're locked in"</h2>
      <p>"You predicted"</p>
    }
    <p class="big-number">"{prediction}"</p>
    <p role="status">"Waiting for {@awaited.join(", ")}"</p>
    <p class="muted">
      "You have {board.grains_left.with_noun("grain", "grains")} left in your packet."
    </p>
  </div>
}
