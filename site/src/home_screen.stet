// The first screen, where someone opens a game or joins one.
import ./game_forms { CodeForm, NewGameForm }
import ./layout { Shell }

view HomeScreen() at "/" in Shell {
  <h1>"Your games"</h1>
  <div class="columns">
    <NewGameForm/>
    <CodeForm/>
  </div>
}
