import test_tabs { css }
import server/scenarios { anonymous }
import ./account { joined }
import ./main { play }

with scenarios

test "someone who is signed in opens a game, and gets its code" with test_tabs {
  play(() => {
    tab = joined("ann").open_tab("/")
    tab.type("Name of the game", "Friday fizz")
    tab.click("Open a game")
    expect tab.texts(css("main [role=status]"))[0].size == 6
  })
}

test "a visitor can't open a game" {
  play(() => {
    setup = Setup { title: "Friday fizz", rounds: 3, pace: :brisk }
    expect anonymous().send(Server.lobby.open(setup)) fails e and e.kind is :signed_out
  })
}
