// Stepping away and coming back, through the page.
import test_tabs { BrowserTab, css, open_tab }
import server/scenarios { TestClient, becomes_true, wait }
import ../account { joined }
import ../main { play }
import ../party { board_of, come_back, finished, gathered, lock, pass_round, started, step_away }

with scenarios, test_tabs

fn is_shown_away(tab: BrowserTab) -> Bool {
  tab.is_visible("A stand-in is playing for you")
    and tab.is_visible("I'm back")
    and not tab.is_visible("Lock it in")
    and not tab.is_visible("Step away")
}

// How many are above the play area, and how many are in it.
fn away_notices(tab: BrowserTab) -> (Int, Int) {
  (tab.count(css("main > .card > .away-notice")), tab.count(css(".play-area .away-notice")))
}

test "a player confirms before stepping away, and then the scores mark them" {
  play(() => {
    (ann, bo, cy) = (joined("ann"), joined("bo"), joined("cy"))
    code = started([ann, bo, cy])
    (anns, bos) = (ann.open_tab("/games/{code}"), bo.open_tab("/games/{code}"))
    bos.click("Step away")
    expect bos.has_text(css("dialog"), "A stand-in will play for you, and will spend your grains.")
    bos.click("Keep playing")
    wait(2s)
    expect bos.is_visible("Lock it in") and not anns.is_visible("Away")

    bos.click("Step away")
    bos.click("Yes, step away")
    expect becomes_true(2s, () => anns.is_visible("Away"))
    expect anns.texts(css(".scores li:has(.badge) .name")) == ["bo"]
    expect anns.texts(css(".scores .badge")) == ["Away"] and anns.is_visible("Lock it in")
    expect anns.texts(css(".scores small")) == ["Thinking", "Waiting", "Thinking"]
    bos.reload()
    expect is_shown_away(bos) and bos.count(css(".countdown")) == 0

    ann.send(lock(code, 1, [], 0))
    expect becomes_true(2s, () => bos.is_visible(css(".countdown")))
    expect bos.texts(css(".scores small")) == ["Locked in", "Locked in", "Thinking"]
    expect is_shown_away(bos)
  })
}

test "a player who comes back sees their stand-in's move, and plays from the next round" {
  play(() => {
    (ann, bo, cy) = (joined("ann"), joined("bo"), joined("cy"))
    code = started([ann, bo, cy])
    bo.send(step_away(code))
    ann.send(lock(code, 1, [], 0))
    tab = bo.open_tab("/games/{code}")
    tab.click("I'm back")
    expect not tab.is_visible("Away") and not tab.is_visible("A stand-in is playing for you")
    expect tab.is_visible("Your stand-in has locked in") and not tab.is_visible("Lock it in")

    own = board_of(bo, code)
    expect tab.texts(css(".big-number")) == ["{own.your_prediction else panic("it moved")}"]
    expect tab.texts(css(".locked-in .planted text"))
      == own.grains.map(grain => "{grain.pops_in}").sorted()
    expect tab.is_visible("You have {12 - own.grains.size} grains left in your packet.")

    cy.send(lock(code, 1, [], 0))
    wait(2s)
    tab.click("On to round 2")
    expect tab.is_visible("Lock it in") and tab.is_visible("Step away")
  })
}

test "while you're away, there's one notice, above a round's result or else in your card" {
  play(() => {
    (ann, bo, cy) = (joined("ann"), joined("bo"), joined("cy"))
    code = started([ann, bo, cy])
    bo.send(step_away(code))
    tab = bo.open_tab("/games/{code}")
    expect away_notices(tab) == (0, 1)
    ann.send(lock(code, 1, [], 0))
    expect becomes_true(2s, () => tab.is_visible("It predicted")) and away_notices(tab) == (0, 1)
    cy.send(lock(code, 1, [], 0))
    expect becomes_true(2s, () => tab.is_visible("On to round 2")) and away_notices(tab) == (1, 0)

    for round in 2..=3 { pass_round([ann, cy], code, round) }
    expect becomes_true(2s, () => tab.is_visible("See who won")) and away_notices(tab) == (0, 0)
  })
}

test "your own move is still shown as yours once you've stepped away" {
  play(() => {
    ann = joined("ann")
    code = started([ann, joined("bo")])
    ann.send(lock(code, 1, [], 4))
    tab = ann.open_tab("/games/{code}")
    tab.click("Step away")
    tab.click("Yes, step away")
    expect is_shown_away(tab) and tab.is_visible("You predicted")
    expect tab.texts(css(".big-number")) == ["4"]
  })
}

test "a first miss warns you until you lock in, and after two you can come straight back" {
  play(() => {
    (ann, bo) = (joined("ann"), joined("bo"))
    code = started([ann, bo], rounds: 6, pace: :brisk)
    (anns, bos) = (ann.open_tab("/games/{code}"), bo.open_tab("/games/{code}"))
    for round in 1..=4 {
      ann.send(lock(code, round, [], 0))
      if round == 2 { bo.send(lock(code, round, [], 0)) }
      wait(63s)
      warning = "You missed round {round}. Miss two in a row, and a stand-in plays for you."
      expect bos.is_visible(warning) == (round is 1 | 3) and anns.count(css(".miss-warning")) == 0
      expect is_shown_away(bos) == (round == 4)
    }

    expect bos.texts(css(".history td:last-child")) == ["missed", "missed", "★ 0", "missed"]
    bos.click("I'm back")
    expect bos.count(css(".miss-warning")) == 1
    bo.send(lock(code, 5, [], 0))
    expect becomes_true(2s, () => bos.is_visible("You're locked in"))
    expect bos.count(css(".miss-warning")) == 0
  })
}

test "a stand-in's move stays marked, and its point is counted as yours and as its own" {
  play(() => {
    (ann, bo) = (joined("ann"), joined("bo"))
    _ = finished([ann, bo])
    code = started([ann, bo])
    pass_round([ann, bo], code, 1)
    bo.send(step_away(code))
    ann.send(lock(code, 2, [], 6))
    bo.send(come_back(code))
    tab = bo.open_tab("/games/{code}")
    expect tab.texts(css(".outcomes li:has(.stand-in) .name")) == ["bo"]
    expect tab.is_visible("Your stand-in won you a point!")

    due = board_of(bo, code).grains.count(grain => grain.pops_in == 3)
    ann.send(lock(code, 3, [], 6))
    bo.send(lock(code, 3, [], due))
    tab.reload()
    expect tab.is_visible("You win!")
    expect tab.texts(css(".standings strong")) == ["3 points, 1 by stand-in", "1 point"]
    for table in [".history", ".plantings"] {
      expect tab.count(css("{table} .stand-in")) == 1
      expect tab.texts(css("{table} tr:nth-child(2) td:last-child .stand-in")) == ["stand-in"]
    }

    tab.visit("/")
    expect tab.texts(css(".past-games td:nth-child(4)")) == ["3 points, 1 by stand-in", "3"]
    expect tab.texts(css(".stats dd")) == ["2", "2", "6", "1 by stand-in"]
    expect not ann.open_tab("/").has_text(css(".past-games"), "stand-in")
  })
}

const hint_warning = "never bluffs, so its predictions can hint at your timers."

test "before you step away, you read that a stand-in can hint at your timers, even on a phone" {
  play(() => {
    (ann, bo) = (joined("ann"), joined("bo"))
    code = started([ann, bo])
    tab = bo.open_tab("/games/{code}")
    tab.resize(320, 568)
    tab.click("Step away")
    expect tab.has_text(css("dialog"), "will spend your grains")
    expect tab.has_text(css("dialog"), hint_warning)
    expect not tab.overflows_horizontally(css("html, dialog, dialog *"))
    for box in tab.bounding_boxes(css("dialog, dialog *")) {
      expect box.x >= 0.0 and box.x + box.width <= 320.0
      expect box.y >= 0.0 and box.y + box.height <= 568.0
    }

    tab.click("Keep playing")
    expect not board_of(bo, code).players[1].is_away
    tab.click("How to play")
    expect tab.has_text(css("dialog"), hint_warning)
  })
}

// Missing the clock sends you away with nothing to confirm, so the rules have to warn you too.
test "wherever the rules are shown, they say that a stand-in can hint at your timers" {
  play(() => {
    ann = joined("ann")
    board_tab = ann.open_tab("/games/{started([ann, joined("bo")])}")
    board_tab.click("How to play")
    for tab in [
      open_tab("/"),
      ann.open_tab("/"),
      ann.open_tab("/join/{gathered([ann])}"),
      board_tab,
    ] {
      expect tab.has_text(css(".steps + p"), "a stand-in plays for you")
      expect tab.has_text(css(".steps + p"), hint_warning)
    }
  })
}

// Returns the code of a game whose fifth round of six is open. `leaver` has planted three grains
// and predicted 3 in each so far, and has then stepped away.
fn left_with_empty_packet(players: [TestClient], leaver: Int) -> Text {
  code = started(players, rounds: 6)
  for round in 1..=4 {
    players[leaver].send(lock(code, round, [:now, :now, :now], 3))
    pass_round(players[..leaver] + players[leaver + 1..], code, round)
  }

  players[leaver].send(step_away(code))
  code
}

test "your board shows your stand-in's move, even if it had nothing to plant" {
  play(() => {
    (ann, bo, cy) = (joined("Ann"), joined("Bo"), joined("Cy"))
    code = left_with_empty_packet([ann, bo, cy], 1)
    ann.send(lock(code, 5, [], 0))
    tab = bo.open_tab("/games/{code}")
    expect is_shown_away(tab) and tab.is_visible("Your stand-in has locked in")
    expect tab.texts(css("p:has(> .planted)")) == ["It planted none"]
    expect tab.is_visible("Waiting for Cy")
    expect tab.is_visible("You have 0 grains left in your packet.")
  })
}

test "a stand-in that planted nothing is still marked at the end, and its points are counted" {
  play(() => {
    (ann, bo) = (joined("Ann"), joined("Bo"))
    code = left_with_empty_packet([ann, bo], 1)
    for round in 5..=6 { ann.send(lock(code, round, [], 6)) }
    tab = bo.open_tab("/games/{code}")
    expect tab.texts(css(".plantings td:last-child:has(.stand-in) .planted")) == ["none", "none"]
    expect tab.texts(css(".plantings tr:nth-child(n+5) .stand-in")) == ["stand-in", "stand-in"]
    expect tab.texts(css(".standings .name")) == ["Bo", "Ann"]
    expect tab.texts(css(".standings small"))[0] == "12 planted, 4 spot on"
    expect tab.texts(css(".standings strong"))[0] == "6 points, 2 by stand-in"
  })
}
