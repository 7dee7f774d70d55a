// How a game is laid out on a small screen. These run in Chromium.
import test_tabs { BrowserTab, css }
import server/scenarios { TestClient, becomes_true, wait }
import ../account { joined }
import ../main { play }
import ../party { lock, started }

with scenarios, test_tabs

// Returns the game's code and the first player's tab, on which round 2 is open.
fn in_second_round(players: [TestClient]) -> (Text, BrowserTab) {
  code = started(players)
  for player in players {
    player.send(lock(code, 1, [:now, :next_round, :round_after], 0))
  }

  tab = players[0].open_tab("/games/{code}")
  tab.resize(390, 800)
  tab.click("On to round 2")
  (code, tab)
}

test "the countdown stays in view and off the predictions, as you scroll to them" {
  play(() => {
    players = ["ann", "bo", "cy", "di"].map(name => joined(name))
    (code, tab) = in_second_round(players)
    players[1].send(lock(code, 2, [], 0))
    expect becomes_true(2s, () => tab.is_visible(css(".countdown")))
    expect tab.count(css(".numbers input")) == 21
    for _ in 0..8 {
      clock = tab.bounding_box(css(".countdown"))
      expect 0.0 <= clock.y and clock.y + clock.height <= 800.0
      expect not tab.bounding_boxes(css(".numbers label")).any(number => number.overlaps(clock))
      tab.scroll_by(css(".brand"), 0.0, 50.0)
    }

    button = tab.bounding_box("Lock it in")
    expect button.y + button.height <= 800.0
  })
}
