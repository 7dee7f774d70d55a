// The first screen, where someone opens a game.
import ../../share/setup { Pace, max_rounds, min_rounds }
import ../../src/account
import ../../src/lobby
import ./layout { Field, Layout }

view HomeScreen() at "/" in Layout {
  live name = await Server.account.my_name()
  var code = ""

  <header>
    <h1><a href="/account">{@name}</a></h1>
    <button on.click={Server.sign_out("/")}>"Sign out"</button>
  </header>
  <form class="card" on.submit={@code = await Server.lobby.open(form)}>
    <Field label="Name of the game" name="title" required autocomplete="off"/>
    <label>
      "Rounds"
      <select name="rounds" value="6">
        for rounds in min_rounds..=max_rounds { <option value="{rounds}">"{rounds}"</option> }
      </select>
    </label>
    <label>
      "Clock"
      <select name="pace" value="easy">
        for pace in Pace.all { <option value={pace.name}>{pace.label}</option> }
      </select>
    </label>
    <button class="primary">"Open a game"</button>
  </form>
  <p role="status">{@code}</p>
}
