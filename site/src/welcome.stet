// What a visitor sees at any address until they've signed in.
import router
import ./how_to_play { Steps }
import ./mouth { Mouth, Piece }
import ./sign_in { SignInForm }

const sample: List<Piece> = [
  :burst, :hidden, :timed(:now, 1), :hidden, :timed(:next_round, 2), :burst, :hidden,
  :timed(:round_after, 3), :burst, :hidden,
]

pub view Welcome() {
  <main class="flow">
    <div class="play-area">
      <div class="stage hero">
        <Mouth pieces={sample} label="A tongue covered in popping candy"/>
        <h1>"Count the Crackle"</h1>
        <p>"Everyone plants candy. Nobody knows how much will pop."</p>
      </div>
      <div class="stack way-in">
        if router.segments().first() == "join" {
          <p class="alert primary">"You've been invited to a game. Sign in to take your seat."</p>
        }
        <SignInForm/>
      </div>
    </div>
    <section><h2>"How to play"</h2><Steps/></section>
  </main>
}
