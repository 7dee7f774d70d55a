// The form in which a player plants their grains and makes their prediction.
import icons { Icon }
import ../../share/candy { Timer, max_per_round }
import ../../src/board { Board }
import ../../src/play
import ./board_facts { open_round, own_due }
import ./mouth { Chip }
import ./tongue_panel { TonguePanel, own_piece, timer_label }

// Give this the round as its key, so that each round starts with an empty move.
pub view YourTurn(board: Board) {
  var timers = List<Timer>()
  var prediction: Int? = none
  live allowed = min(max_per_round, board.grains_left)
  live own_share = own_due(board, @timers, :now)

  fn lock_in() {
    chosen = @prediction else return
    await Server.play.lock_in(board.code, open_round(board), @timers, chosen)
  }

  <TonguePanel board={board} draft={@timers}/>
  <form class="card move" on.submit={await lock_in()}>
    <fieldset>
      <legend>
        if @allowed == 0 {
          "Your packet is empty"
        } else {
          "Plant up to {@allowed.with_noun("grain", "grains")}"
        }
      </legend>
      if @allowed > 0 {
        <p class="muted">"That leaves {board.grains_left - @timers.size} in your packet."</p>
        <div class="timers">
          for timer in Timer.all {
            <TimerStepper board={board} timer={timer} timers={edit @timers} allowed={@allowed}/>
          }
        </div>
      }
    </fieldset>
    <fieldset>
      <legend>"How many will pop this round?"</legend>
      <p class="muted">"Count everyone's. Your own share is {@own_share}."</p>
      <NumberPicker
        chosen={edit @prediction}
        least={@own_share + board.rivals_sure_to_pop}
        most={board.most_that_could_pop}
      />
    </fieldset>
    <button class="primary large" disabled={@prediction is none}>
      <Icon name={icons.lock}/>"Lock it in"
    </button>
  </form>
}

view TimerStepper(board: Board, timer: Timer, edit timers: List<Timer>, allowed: Int) {
  live count = @timers.count(it => it == timer)
  live pops_in = open_round(board) + timer.delay
  live is_too_late = @pops_in > board.setup.rounds

  <div class="timer {timer.name}" class.chosen={@count > 0} class.too-late={@is_too_late}>
    <Chip piece={own_piece(board, timer)}/>
    <div>
      <strong>"Pop {timer_label(timer)}"</strong>
      <small>
        if @is_too_late { "After the last round" } else { "Round {@pops_in}" }
      </small>
    </div>
    <button
      type="button"
      class="icon"
      aria-label="One fewer to pop {timer_label(timer)}"
      disabled={@count == 0}
      on.click={if @timers.find(timer) is some(index) { _ = @timers.remove(index) }}
    >
      <Icon name={icons.minus}/>
    </button>
    <output aria-label="Grains to pop {timer_label(timer)}">"{@count}"</output>
    <button
      type="button"
      class="icon"
      aria-label="One more to pop {timer_label(timer)}"
      disabled={@is_too_late or @timers.size >= allowed}
      on.click={@timers.push(timer)}
    >
      <Icon name={icons.plus}/>
    </button>
  </div>
}

// Numbers below `least` can't be right, so they're faint. They can still be the closest.
view NumberPicker(edit chosen: Int?, least: Int, most: Int) {
  <div class="numbers">
    for number in 0..=most {
      <label class.too-low={number < least}>
        <input
          type="radio"
          name="prediction"
          aria-label="Predict {number}"
          data-never-store=""
          checked={@chosen == number}
          on.change={@chosen = number}
        />
        <span>"{number}"</span>
      </label>
    }
  </div>
}
