// How a game is laid out, mostly on a small screen. These run in Chromium.
import test_tabs { BoundingBox, BrowserTab, css }
import server/scenarios { TestClient, becomes_true, wait }
import ../../share/candy { Timer }
import ../account { joined, joined_as }
import ../main { play }
import ../party { board_of, gathered, lock, pass_round, play_round, started, step_away }
import ./fitting { expect_fits }

with scenarios, test_tabs

// Returns the game's code and the first player's tab, on which round 2 is open.
fn in_second_round(players: [TestClient]) -> (Text, BrowserTab) {
  code = started(players)
  for player in players {
    player.send(lock(code, 1, [:now, :next_round, :round_after], 0))
  }

  tab = players[0].open_tab("/games/{code}")
  tab.resize(390, 800)
  tab.click("On to round 2")
  (code, tab)
}

test "the countdown stays in view and off the predictions, as you scroll to them" {
  play(() => {
    players = ["ann", "bo", "cy", "di"].map(name => joined(name))
    (code, tab) = in_second_round(players)
    players[1].send(lock(code, 2, [], 0))
    expect becomes_true(2s, () => tab.is_visible(css(".countdown")))
    expect tab.count(css(".numbers input")) == 21
    for _ in 0..8 {
      clock = tab.bounding_box(css(".countdown"))
      expect 0.0 <= clock.y and clock.y + clock.height <= 800.0
      expect not tab.bounding_boxes(css(".numbers label")).any(number => number.overlaps(clock))
      tab.scroll_by(css(".brand"), 0.0, 50.0)
    }

    button = tab.bounding_box("Lock it in")
    expect button.y + button.height <= 800.0
  })
}

test "on any phone, the countdown has a strip under the top bar, and its coming moves nothing" {
  set_time_limit(2m)
  (size, (width, height)) = (each(2, 8), each((320, 568), (390, 800), (800, 390)))
  play(() => {
    players = List.filled_by(size, i => joined("player{i}"))
    (code, tab) = in_second_round(players)
    tab.resize(width, height)
    contents = css("main h1, main button, .scores li, .numbers label")
    before = tab.bounding_boxes(contents)
    strip = tab.bounding_box(css(".no-countdown"))
    players[1].send(lock(code, 2, [], 0))
    expect becomes_true(2s, () => tab.is_visible(css(".countdown")))
    expect tab.bounding_boxes(contents) == before

    // Nothing is stuck under it at the top of the page, and it stays put all the way down.
    tab.scroll_by(css(".brand"), 0.0, -9999.0)
    expect not tab.bounding_boxes(contents).any(box => box.overlaps(strip))
    for _ in 0..6 {
      bar = tab.bounding_box(css(".shell > header"))
      expect (strip.x, strip.width) == (bar.x, bar.width)
      expect (strip.y - (bar.y + bar.height)).abs() <= 1.0
      tab.scroll_by(css(".brand"), 0.0, 200.0)
      expect tab.bounding_box(css(".countdown")) == strip
    }
  })
}

// Returns the first player's tab on a finished game, in which everyone planted all that they could,
// but only the first player moved in the last round.
fn finished_by(names: [Text]) -> BrowserTab {
  players = List.filled_by(names.size, i => joined_as("player{i}", names[i]))
  code = started(players)
  for round in 1..=3 {
    for seat, player in players {
      if round < 3 or seat == 0 {
        player.send(lock(code, round, [:now, :now, :now], 3 * seat + 3))
      }
    }
  }

  wait(5m + 1s)
  players[0].open_tab("/games/{code}")
}

fn is_within(box: BoundingBox, width: Int) -> Bool {
  0.0 <= box.x and box.x + box.width <= F64(width)
}

// Whether each name on the screen has its number in view, however much of the rest is cut off.
fn shows_numbers(tab: BrowserTab) -> Bool {
  tab.is_visible(css(".name-number"))
    and not tab.overflows_horizontally(css("html, .player-name, *:has(> .player-name)"))
}

test "eight players' rounds can be read on a phone, though two have the same long name" {
  long = "Wolfeschlegelsteinha".repeat(5)
  names: List<Text> = [copy long, copy long, "Christopher", "Di", "Ed", "Flo", "Gus", "Hal"]
  play(() => {
    tab = finished_by(names)
    tab.resize(390, 800)
    expect tab.bounding_boxes(css(".history td, .plantings td")).all(cell => is_within(cell, 390))
    expect tab.texts(css(".history tbody tr:last-child td")) == [
      "Round 1", "Added 24", "Popped 24", "Fizzing 0", "{long} 3", "{long} 2 6", "Christopher 9",
      "Di 12", "Ed 15", "Flo 18", "Gus 21", "Hal ★ 24",
    ]
    expect tab.texts(css(".plantings tbody tr:last-child td"))[1..3]
      == ["{long} 3 3 3", "{long} 2 none"]
    expect tab.bounding_boxes(css(".plantings .chip")).size == 51
    expect tab.bounding_boxes(css(".rounds .name-number")).size == 6 and shows_numbers(tab)
  })
}

test "the tables show every player at any width, and no name takes more than its share" {
  set_time_limit(2m)
  (size, name) = (each(2, 4, 8), each("W", "語", "long name "))
  longest = name.repeat(100 / name.char_count())
  play(() => {
    tab = finished_by(List.filled_by(size, i => if i % 2 == 0 { copy longest } else { "Bo" }))
    for width in [320, 390, 600, 705, 800, 1280] {
      tab.resize(width, 800)
      expect not tab.overflows_horizontally(
        css("html, .history *:has(> table), .plantings *:has(> table), td")
      )
      expect size == 2 or shows_numbers(tab)
      for cells in [".history td:nth-child(n+5)", ".plantings td:nth-child(n+2)"] {
        boxes = tab.bounding_boxes(css(cells))
        expect boxes.size == 3 * size
        expect boxes.all(box => is_within(box, width) and (box.width - boxes[0].width).abs() <= 1.0)
      }
    }
  })
}

test "a long name keeps its number in the waiting room, the scores and a round's result" {
  play(() => {
    players = List.filled_by(2, i => joined_as("player{i}", "W".repeat(100)))
    code = gathered(players)
    tab = players[0].open_tab("/join/{code}")
    tab.resize(390, 800)
    expect shows_numbers(tab)
    tab.click("Start the game")
    pass_round(players, code, 1)
    expect becomes_true(2s, () => tab.is_visible("0 popped"))
    expect tab.texts(css(".scores .name-number, .outcomes .name-number")) == ["2", "2"]
    expect shows_numbers(tab)
  })
}

test "in a phone's scores, a shortened name's number is set apart from its points" {
  set_time_limit(2m)
  play(() => {
    players = List.filled_by(8, i => joined_as("player{i}", "Wolfeschlegelsteinhausen"))
    code = started(players, rounds: 12)
    for round in 1..=10 {
      for seat, player in players { player.send(lock(code, round, [], seat % 2)) }
    }

    pass_round(players[1..], code, 11)
    tab = players[0].open_tab("/games/{code}")
    expect tab.texts(css(".scores strong"))[..2] == ["10", "0"]
    for width in [320, 375, 390, 600] {
      tab.resize(width, 800)
      numbers = tab.bounding_boxes(css(".scores .name-number"))
      points = tab.bounding_boxes(css(".scores strong"))[1..]
      expect numbers.size == 7 and shows_numbers(tab)
      for i, number in numbers { expect points[i].x - (number.x + number.width) >= 6.0 }
    }
  })
}

test "stand-ins' notices, marks and points fit with eight players" {
  set_time_limit(2m)
  parts = "html, .board-header, .card, .scores li, .list > li, td, *:has(> .stand-in)"
  widths = [320, 390, 705, 1280]
  play(() => {
    players = List.filled_by(8, i => joined_as("player{i}", "Wolfeschlegelsteinhausen"))
    code = started(players)
    for player in players[2..] { player.send(step_away(code)) }
    players[0].send(lock(code, 1, [], 24))
    wait(5m + 1s)
    tab = players[1].open_tab("/games/{code}")
    expect tab.count(css(".miss-warning")) == 1 and tab.count(css(".outcomes .stand-in")) == 6
    expect_fits(tab, parts, widths)

    players[1].send(step_away(code))
    expect becomes_true(2s, () => tab.count(css(".scores .away")) == 7)
    expect_fits(tab, parts, widths)
    tab.click("On to round 2")
    expect_fits(tab, parts, widths)

    for round in 2..=3 { players[0].send(lock(code, round, [], 24)) }
    tab.reload()
    expect tab.has_text(css(".standings"), "by stand-in")
    expect_fits(tab, parts, widths)
    tab.resize(390, 800)
    expect shows_numbers(tab) and not tab.overflows_horizontally(css(".standings small"))

    winner = board_of(players[0], code).players.find_where(it => it.stand_in_points > 0)
    record = players[winner else panic("a stand-in scored")].open_tab("/")
    expect_fits(record, parts, widths)
  })
}

test "the line about what's sure to pop is whole, under the rivals' count and beside the tongue" {
  play(() => {
    players = ["ann", "bo", "cy"].map(name => joined(name))
    code = started(players, rounds: 6)
    play_round(players, code, 1, [[:round_after], List.filled(3, Timer.round_after), []])
    play_round(players, code, 2, [[], [], [:round_after, :round_after]])
    tab = players[0].open_tab("/games/{code}")
    tab.click("On to round 3")
    for width in [320, 390, 705, 1280] {
      tab.resize(width, 800)
      count = tab.bounding_box(css("span", text: "5 still fizzing from rivals"))
      line = tab.bounding_box(css("span", text: "At least 3 of them pop in round 3"))
      mouth = tab.bounding_box(css(".mouth"))
      expect line.x == count.x and line.y >= count.y + count.height - 1.0
      expect is_within(line, width) and not line.overlaps(mouth)
      expect not tab.overflows_horizontally(css("html, .tongue-panel, .legend, .legend li, .sure"))
      if width <= 390 {
        expect line.x >= mouth.x + mouth.width
        expect mouth.y <= line.y and line.y + line.height <= mouth.y + mouth.height
      }
    }
  })
}

test "the rules open at their top, though they're longer than a phone's screen" {
  play(() => {
    (_, tab) = in_second_round([joined("ann"), joined("bo")])
    tab.click("How to play")
    expect tab.bounding_box(css("dialog h2")).y >= tab.bounding_box(css("dialog")).y
  })
}
