// The two ways into a game.
import router
import ../../share/setup { Pace, max_rounds, min_rounds }
import ../../src/lobby
import ./layout { Field }

pub view NewGameForm() {
  <form
    class="card"
    on.submit={
      code = await Server.lobby.open(form)
      router.push("/join/{code}")
    }
  >
    <h2>"Host a game"</h2>
    <Field label="Name of the game" name="title" value="Candy night" required autocomplete="off"/>
    <div class="field-pair">
      <label>
        "Rounds"
        <select name="rounds" value="6">
          for rounds in min_rounds..=max_rounds { <option value="{rounds}">"{rounds}"</option> }
        </select>
      </label>
      <label>
        "Clock"
        <select name="pace" value="easy">
          for pace in Pace.all { <option value={pace.name}>{pace.label}</option> }
        </select>
      </label>
    </div>
    <small class="muted">"Each round's clock starts when the first person locks in."</small>
    <button class="primary">"Open a game"</button>
  </form>
}

pub view CodeForm() {
  <form
    class="card"
    on.submit={
      code = await Server.lobby.find(form)
      form.reset()
      router.push("/join/{code}")
    }
  >
    <h2>"Got a code?"</h2>
    <Field label="Game code" name="typed" required autocomplete="off" autocapitalize="characters"/>
    <button>"Find the game"</button>
  </form>
}
