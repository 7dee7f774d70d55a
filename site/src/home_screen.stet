// The first screen, with someone's games and the ways into another.
import locale
import ../../src/home { CurrentGame }
import ./game_forms { CodeForm, NewGameForm }
import ./how_to_play { Steps }
import ./layout { Shell }
import ./past_games { PastGames }
import ./server_clock { server_clock }

view HomeScreen() at "/" in Shell {
  live home = await Server.home.show()

  <h1>"Your games"</h1>
  if @home.current.is_empty() {
    <p class="muted">
      "You're not in a game right now. Host one for your friends, or practice against robots."
    </p>
  } else {
    <GameCards games={@home.current}/>
  }
  <div class="columns ways-in">
    <NewGameForm/>
    <CodeForm/>
  </div>
  if not @home.past.is_empty() { <PastGames games={@home.past}/> }
  <section><h2>"How to play"</h2><Steps/></section>
}

view GameCards(games: [CurrentGame]) {
  live clock = server_clock()

  <ul class="game-cards">
    for game in games { <GameCard game={game} now={@clock.now}/> }
  </ul>
}

view GameCard(game: CurrentGame, now: Moment) {
  address: Href = if game.status is :gathering { "/join/{game.code}" } else { "/games/{game.code}" }

  <li>
    <a
      class="card game-card"
      class.your-move={game.status is :your_move}
      href={address}
      aria-label="Open {game.title}"
    >
      <h2 class="name">{game.title}</h2>
      <p class="name muted rivals">
        if game.rivals.is_empty() { "Nobody else yet" } else { "With {game.rivals.join(", ")}" }
      </p>
      <p class="row">
        match game.status {
          :your_move => <span class="badge primary">"Your move"</span>
          :gathering => <span class="badge">"Waiting room"</span>
          :waiting_for_others => <span class="badge success">"Locked in"</span>
          :away => <span class="badge warning">"You're away"</span>
        }
        if game.status is not :gathering {
          <small class="progress">
            "Round {game.round} of {game.rounds}"
            if game.deadline is some(deadline) {
              ", pops "
              <time title={locale.date_time(deadline)}>{time_until(deadline, now)}</time>
            }
          </small>
        }
      </p>
    </a>
  </li>
}

// locale.relative_time would say "now" for the whole of the last minute.
fn time_until(deadline: Moment, now: Moment) -> Text {
  seconds = (deadline - now).ms() / 1000
  if 1 <= seconds < 60 { return "in {seconds.with_noun("second", "seconds")}" }
  locale.relative_time(deadline, now)
}
