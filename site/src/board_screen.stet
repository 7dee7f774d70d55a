// A game that has started.
import icons { Icon }
import ../../share/codes
import ../../src/board { Board, PoppedRound }
import ./away { AwayNotice, MissWarning, StepAwayButton }
import ./board_facts { are_you_away, open_round }
import ./countdown { Countdown, NoCountdown }
import ./finale { Finale }
import ./history { History }
import ./how_to_play { HowToPlayButton }
import ./layout { Shell }
import ./move_form { YourTurn }
import ./plantings { Planted, Plantings }
import ./reveal { Reveal }
import ./scores { Scores }
import ./tongue_panel { TonguePanel }

// What goes above the play area, and what fills it.
type Notice = nothing | any_miss | away
type Stage = your_turn | locked_in(Int) | stand_in_to_move | result(PoppedRound) | finale

// Someone who is away never gets the move form, and always gets one AwayNotice. That's above
// a round's result, or else in `Waiting`'s card.
table what_to_show(
  prediction: Int?,
  unseen: PoppedRound?,
  is_over: Bool,
  is_away: Bool,
) -> (Notice, Stage) {
  some(number) | _           | _     | _     => (:nothing, :locked_in(number))
  none         | some(round) | true  | _     => (:nothing, :result(round))
  none         | some(round) | false | true  => (:away, :result(round))
  none         | some(round) | false | false => (:any_miss, :result(round))
  none         | none        | true  | _     => (:nothing, :finale)
  none         | none        | false | true  => (:nothing, :stand_in_to_move)
  none         | none        | false | false => (:any_miss, :your_turn)
}

view BoardScreen(code: Text) at "/games/{code}" in Shell {
  live board = await Server.board.show(codes.tidy(code))
  live is_away = are_you_away(@board)

  // The latest round stays on the screen until the player goes on from it.
  var rounds_seen = if @board.is_over { @board.history.size } else { 0 }
  live unseen = if @board.history.size > @rounds_seen { @board.history.last() } else { none }
  live (notice, stage) = what_to_show(@board.your_prediction, @unseen, @board.is_over, @is_away)

  // The move's form is long, so on a phone whatever takes its place could be out of view.
  live moment = (@board.history.size, @rounds_seen, @board.your_prediction, @is_away)
  task show_the_top {
    restart on @moment

    Window.scroll_into_view("board-top")
  }

  <title>{@board.setup.title}</title>
  <BoardHeader board={@board}/>
  if not @board.is_over { <Scores board={@board}/> }
  match @notice {
    :nothing => {}
    :any_miss => <MissWarning board={@board}/>
    :away => <div class="card"><AwayNotice code={@board.code}/></div>
  }
  <div class="play-area" tabindex="-1">
    match @stage {
      :your_turn => <YourTurn key={open_round(@board)} board={@board}/>
      :locked_in(prediction) => <Waiting board={@board}>
        <LockedIn board={@board} prediction={prediction}/>
      </Waiting>
      :stand_in_to_move => <Waiting board={@board}>
        <p class="muted">"It locks in along with the round's first person."</p>
      </Waiting>
      :result(round) => <Reveal
        key={round.number}
        board={@board}
        round={round}
        on.done={@rounds_seen = round.number}
      />
      :finale => <Finale board={@board}/>
    }
  </div>
  if @board.is_over { <Plantings board={@board}/> }
  <History board={@board}/>
}

view BoardHeader(board: Board) {
  <header id="board-top" class="board-header">
    <hgroup>
      <h1>{board.setup.title}</h1>
      <p>
        if board.is_over {
          "Game over"
        } else {
          "Round {open_round(board)} of {board.setup.rounds}"
        }
      </p>
    </hgroup>
    if board.deadline is some(deadline) {
      <Countdown deadline={deadline}/>
    } else if not board.is_over {
      <NoCountdown/>
    }
    if not board.is_over and not are_you_away(board) { <StepAwayButton code={board.code}/> }
    <HowToPlayButton/>
  </header>
}

// The tongue and a card, for when there's nothing for you to do in the open round.
view Waiting(board: Board, children: view()) {
  <TonguePanel board={board}/>
  <div class="card locked-in">
    if are_you_away(board) { <AwayNotice code={board.code}/> }
    children()
  </div>
}

view LockedIn(board: Board, prediction: Int) {
  live awaited = board.players.filter(player => not player.has_locked).map(player => player.name)

  <Icon name={icons.lock}/>
  if board.is_locked_by_stand_in {
    <h2>"Your stand-in has locked in"</h2>
    <p>
      "It planted " <Planted board={board} player_id={board.your_id} round={open_round(board)}/>
    </p>
    <p>"It predicted"</p>
  } else {
    <h2>"You're locked in"</h2>
    <p>"You predicted"</p>
  }
  <p class="big-number">"{prediction}"</p>
  <p role="status">"Waiting for {@awaited.join(", ")}"</p>
  <p class="muted">
    "You have {board.grains_left.with_noun("grain", "grains")} left in your packet."
  </p>
}
