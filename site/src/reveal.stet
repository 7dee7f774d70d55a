// The moment that a round pops: its totals, and everyone's predictions from best to worst.
import avatar { Avatar }
import ../../src/board { Board, Outcome, PoppedRound }
import ./players { PlayerName, StandInMark }
import ./tongue_panel { TonguePanel }

pub view Reveal(board: Board, round: PoppedRound, on.done) {
  live ranked = round.outcomes.sorted_by(it => miss(round, it) else Int.max_value())
  live yours = round.outcomes.first_where(it => it.player_id == board.your_id)

  <TonguePanel board={board} bursts={round.popped}/>
  <div class="card stack reveal">
    <div role="status">
      <p class="muted">"Round {round.number}"</p>
      <h2><span class="big-number">"{round.popped}"</span>" popped"</h2>
      <p class="totals">"{round.added} added this round, and {round.fizzing} still fizzing."</p>
      if @yours is some(outcome) { <p class="verdict">{verdict(round, outcome)}</p> }
    </div>
    <ul class="list outcomes">
      for outcome in @ranked {
        <li>
          <Avatar name={outcome.name}/>
          <div>
            <PlayerName name={outcome.name}/>
            if outcome.by_stand_in { <StandInMark/> }
          </div>
          if outcome.has_point { <span class="badge success">"+1 point"</span> }
          <span class="said">{describe(round, outcome)}</span>
        </li>
      }
    </ul>
    <button class="primary large" on.click={on.done()}>
      if board.is_over { "See who won" } else { "On to round {round.number + 1}" }
    </button>
  </div>
}

fn miss(round: PoppedRound, outcome: Outcome) -> Int? {
  outcome.prediction.map(prediction => (prediction - round.popped).abs())
}

fn describe(round: PoppedRound, outcome: Outcome) -> Text {
  prediction = outcome.prediction else return "ran out of time"
  gap = prediction - round.popped
  if gap == 0 { return "said {prediction}, spot on" }
  "said {prediction}, {gap.abs()} {if gap > 0 { "over" } else { "under" }}"
}

fn verdict(round: PoppedRound, yours: Outcome) -> Str {
  if yours.prediction is none { return "You missed this round." }
  if not yours.has_point { return "No point for you this time." }
  if yours.by_stand_in { return "Your stand-in won you a point!" }
  if round.outcomes.count(it => it.has_point) > 1 {
    "You tied for closest, and get a point!"
  } else {
    "You were closest, and get a point!"
  }
}
