// The page. Each screen is a view with an address.
import calls { CallError }
import site
import ./layout { Layout }
import ./account_screen
import ./board_screen
import ./home_screen
import ./mouth { Mouth }
import ./people_screen
import ./reset_screens
import ./room_screen
import ./server_clock
import ./welcome { Welcome }

// A device's clock may be wrong, so no screen goes by it alone.
claim never uses Clock.now except [server_clock.device_time]

const config = site.Config {}

// This takes a screen's place if there's no such address, or if a query that the screen awaits is
// refused.
view ErrorPage(error: CallError) at else in Layout {
  // If a session has just ended, the layout is already offering a sign-in.
  if error.kind is :signed_out and not Server.session_ended {
    <Welcome/>
  } else {
    // This may be drawn inside the Shell's <main>, or with nothing round it.
    <div class="dead-end">
      <Mouth pieces={[]} label="A tongue with nothing on it"/>
      <h1>{error.message}</h1>
      <a class="button primary" href="/">"Back to your games"</a>
    </div>
  }
}
