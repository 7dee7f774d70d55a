// The rules, as a newcomer needs them.
import icons { Icon }
import widgets/dialog
import ./mouth { Chip }

pub const bluff_warning = "A stand-in never bluffs, so its predictions can hint at your timers."

pub view Steps() {
  <ol class="steps">
    <li>
      <span class="chips">
        <Chip piece={:timed(:now, 1)}/>
        <Chip piece={:timed(:next_round, 2)}/>
        <Chip piece={:timed(:round_after, 3)}/>
      </span>
      <h3>"Plant in secret"</h3>
      <p>
        "You get twelve grains for the whole game. Each round, put up to three on the tongue, timed to pop now, next round or the round after."
      </p>
    </li>
    <li>
      <span class="chips">
        <Chip piece={:hidden}/><Chip piece={:hidden}/><Chip piece={:hidden}/>
      </span>
      <h3>"Predict the crackle"</h3>
      <p>
        "Say how many grains will pop this round, counting everyone's. You know your own timers, and only the earlier totals for the rest. When those show that some of your rivals' grains are sure to pop, the tongue says how many."
      </p>
    </li>
    <li>
      <span class="chips"><Chip piece={:burst}/><Chip piece={:burst}/><Chip piece={:burst}/></span>
      <h3>"Closest scores"</h3>
      <p>
        "When everyone has locked in, the round pops, and all who tie for closest get a point. After the last round the top score wins, and every timer is shown."
      </p>
    </li>
  </ol>
  <p class="muted">
    <strong>"Need to go?"</strong>
    " Step away, and a stand-in plays for you as a robot would. It takes over too if you miss the clock in two rounds in a row. It spends your grains, its points are yours, and its moves are marked. {bluff_warning} Come back whenever you like, but a move that it has made stands. If everyone is away, the game waits."
  </p>
}

pub view HowToPlayButton() {
  var is_open = false

  <button class="ghost" aria-label="How to play" on.click={@is_open = true}>
    <Icon name={icons.circle_question_mark}/><span class="wide-only">"How to play"</span>
  </button>
  if @is_open {
    <dialog.Dialog aria-label="How to play" on.close={@is_open = false}>
      <div class="stack">
        // With the focus on the button, a phone would start at the bottom.
        <h2 tabindex="-1" autofocus>"How to play"</h2>
        <Steps/>
        <p class="muted">
          "A round's clock starts when the first person locks in. If you miss it you can't score, but your earlier grains still pop. Grains left in your packet cost nothing."
        </p>
        <button class="primary" on.click={@is_open = false}>"Got it"</button>
      </div>
    </dialog.Dialog>
  }
}
