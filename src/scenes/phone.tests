// How a game is laid out, mostly on a small screen. These run in Chromium.
import test_tabs { BoundingBox, BrowserTab, css }
import server/scenarios { TestClient, becomes_true, wait }
import ../account { joined, joined_as }
import ../main { play }
import ../party { lock, started }

with scenarios, test_tabs

// Returns the game's code and the first player's tab, on which round 2 is open.
fn in_second_round(players: [TestClient]) -> (Text, BrowserTab) {
  code = started(players)
  for player in players {
    player.send(lock(code, 1, [:now, :next_round, :round_after], 0))
  }

  tab = players[0].open_tab("/games/{code}")
  tab.resize(390, 800)
  tab.click("On to round 2")
  (code, tab)
}

test "the countdown stays in view and off the predictions, as you scroll to them" {
  play(() => {
    players = ["ann", "bo", "cy", "di"].map(name => joined(name))
    (code, tab) = in_second_round(players)
    players[1].send(lock(code, 2, [], 0))
    expect becomes_true(2s, () => tab.is_visible(css(".countdown")))
    expect tab.count(css(".numbers input")) == 21
    for _ in 0..8 {
      clock = tab.bounding_box(css(".countdown"))
      expect 0.0 <= clock.y and clock.y + clock.height <= 800.0
      expect not tab.bounding_boxes(css(".numbers label")).any(number => number.overlaps(clock))
      tab.scroll_by(css(".brand"), 0.0, 50.0)
    }

    button = tab.bounding_box("Lock it in")
    expect button.y + button.height <= 800.0
  })
}

test "on any phone, the countdown has a strip under the top bar, and its coming moves nothing" {
  set_time_limit(2m)
  (size, (width, height)) = (each(2, 8), each((320, 568), (390, 800), (800, 390)))
  play(() => {
    players = List.filled_by(size, i => joined("player{i}"))
    (code, tab) = in_second_round(players)
    tab.resize(width, height)
    contents = css("main h1, main button, .scores li, .numbers label")
    before = tab.bounding_boxes(contents)
    strip = tab.bounding_box(css(".no-countdown"))
    players[1].send(lock(code, 2, [], 0))
    expect becomes_true(2s, () => tab.is_visible(css(".countdown")))
    expect tab.bounding_boxes(contents) == before

    // Nothing is stuck under it at the top of the page, and it stays put all the way down.
    tab.scroll_by(css(".brand"), 0.0, -9999.0)
    expect not tab.bounding_boxes(contents).any(box => box.overlaps(strip))
    for _ in 0..6 {
      bar = tab.bounding_box(css(".shell > header"))
      expect (strip.x, strip.width) == (bar.x, bar.width)
      expect (strip.y - (bar.y + bar.height)).abs() <= 1.0
      tab.scroll_by(css(".brand"), 0.0, 200.0)
      expect tab.bounding_box(css(".countdown")) == strip
    }
  })
}

// Returns the first player's tab on a finished game, in which everyone planted all that they could.
fn finished_by(names: [Text]) -> BrowserTab {
  players = List.filled_by(names.size, i => joined_as("player{i}", names[i]))
  code = started(players)
  for round in 1..=3 {
    for seat, player in players {
      player.send(lock(code, round, [:now, :now, :now], 3 * seat + 3))
    }
  }

  players[0].open_tab("/games/{code}")
}

fn is_within(box: BoundingBox, width: Int) -> Bool {
  0.0 <= box.x and box.x + box.width <= F64(width)
}

test "eight players' rounds can be read on a phone, though two have the same long name" {
  long = "Wolfeschlegelsteinha".repeat(5)
  names: List<Text> = [copy long, long, "Christopher", "Di", "Ed", "Flo", "Gus", "Hal"]
  play(() => {
    tab = finished_by(names)
    tab.resize(390, 800)
    expect tab.bounding_boxes(css(".history td, .plantings td")).all(cell => is_within(cell, 390))
  })
}

test "the tables show every player at any width, and no name takes more than its share" {
  set_time_limit(2m)
  (size, name) = (each(2, 4, 8), each("W", "語", "long name "))
  longest = name.repeat(100 / name.char_count())
  play(() => {
    tab = finished_by(List.filled_by(size, i => if i % 2 == 0 { copy longest } else { "Bo" }))
    for width in [320, 390, 600, 705, 800, 1280] {
      tab.resize(width, 800)
      expect not tab.overflows_horizontally(
        css("html, .history *:has(> table), .plantings *:has(> table), td")
      )
      for cells in [".history td:nth-child(n+5)", ".plantings td:nth-child(n+2)"] {
        boxes = tab.bounding_boxes(css(cells))
        expect boxes.size == 3 * size
        expect boxes.all(box => is_within(box, width) and (box.width - boxes[0].width).abs() <= 1.0)
      }
    }
  })
}
