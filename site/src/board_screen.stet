// A game that has started.
import icons { Icon }
import ../../src/board { Board }
import ./layout { Shell }
import ./move_form { YourTurn }
import ./tongue_panel { TonguePanel, open_round }

view BoardScreen(code: Text) at "/games/{code}" in Shell {
  live board = await Server.board.show(code)

  <title>{@board.setup.title}</title>
  <header>
    <hgroup>
      <h1>{@board.setup.title}</h1>
      <p>
        if @board.is_over {
          "Game over"
        } else {
          "Round {open_round(@board)} of {@board.setup.rounds}"
        }
      </p>
    </hgroup>
  </header>
  if not @board.is_over {
    <div class="play-area">
      if @board.your_prediction is some(prediction) {
        <LockedIn board={@board} prediction={prediction}/>
      } else {
        <YourTurn key={open_round(@board)} board={@board}/>
      }
    </div>
  }
}

view LockedIn(board: Board, prediction: Int) {
  live awaited = board.players.filter(player => not player.has_locked).map(player => player.name)

  <TonguePanel board={board}/>
  <div class="card locked-in" tabindex="-1">
    <Icon name={icons.lock}/>
    <h2>"You're locked in"</h2>
    <p>"You predicted"</p>
    <p class="big-number">"{prediction}"</p>
    <p role="status">"Waiting for {@awaited.join(", ")}"</p>
    <p class="muted">
      "You have {board.grains_left.with_noun("grain", "grains")} left in your packet."
    </p>
  </div>
}
