// Making a move, through the page.
import test_tabs { BrowserTab, css, open_tab }
import server/scenarios { becomes_true, wait }
import ../../share/candy { Timers }
import ../account { joined, sign_in_by_form, signed_in }
import ../main { play }
import ../party { board_of, gathered, lock, started }

with scenarios, test_tabs

fn drawn_grains(tab: BrowserTab) -> List<Text> { tab.texts(css(".mouth .grain text")) }

test "when the host starts, everyone in the waiting room is taken to the first round" {
  play(() => {
    (ann, bo) = (joined("ann"), joined("bo"))
    code = gathered([ann, bo], rounds: 5)
    (host, guest) = (ann.open_tab("/join/{code}"), bo.open_tab("/join/{code}"))
    host.click("Start the game")
    expect becomes_true(
      2s,
      () => host.is_visible("Round 1 of 5") and guest.is_visible("Round 1 of 5"),
    )
    expect guest.address() == "/games/{code}"
    expect guest.is_visible("Nothing is fizzing, as far as you know.")
    expect guest.count(css(".numbers input")) == 7
  })
}

test "a player chooses three grains, changes one, predicts and locks in" {
  play(() => {
    ann = joined("ann")
    tab = ann.open_tab("/games/{started([ann, joined("bo"), joined("cy")])}")
    for timer in ["now", "next round", "next round"] { tab.click("One more to pop {timer}") }
    expect tab.is_disabled("One more to pop the round after") and tab.is_disabled("Lock it in")
    tab.click("One fewer to pop next round")
    tab.click("One more to pop the round after")
    expect tab.texts(css(".timer output")) == ["1", "1", "1"]
    expect tab.is_visible("That leaves 9 in your packet.")
    expect tab.is_visible("Count everyone's. Your own share is 1.")
    expect drawn_grains(tab) == ["1", "2", "3"]

    tab.click("Predict 4")
    tab.click("Lock it in")
    tab.reload()
    expect tab.texts(css(".big-number")) == ["4"] and tab.is_visible("Waiting for bo, cy")
    expect tab.is_visible("You have 9 grains left in your packet.")
    expect drawn_grains(tab) == ["1", "2", "3"]
  })
}

test "the tongue shows when your grains pop, and only how many of your rivals' are left" {
  play(() => {
    (ann, bo, cy) = (joined("ann"), joined("bo"), joined("cy"))
    code = started([ann, bo, cy], rounds: 4)
    ann.send(lock(code, 1, [:now, :next_round, :round_after], 0))
    bo.send(lock(code, 1, [:next_round, :round_after, :round_after], 0))
    cy.send(lock(code, 1, [:now, :next_round], 0))
    bo.send(lock(code, 2, [:now, :now], 0))
    ann.send(lock(code, 2, [:next_round, :round_after], 0))

    tab = ann.open_tab("/games/{code}")
    expect drawn_grains(tab) == ["?", "?", "?", "?", "2", "3", "3", "4"]
    expect tab.texts(css(".legend span")) == [
      "4 still fizzing from rivals",
      "1 of yours for round 2",
      "2 of yours for round 3",
      "1 of yours for round 4",
    ]
  })
}

test "a move is made once, whatever the network does" {
  play(() => {
    ann = joined("ann")
    code = started([ann, joined("bo")])
    tab = ann.open_tab("/games/{code}")
    tab.click("One more to pop now")
    tab.click("Predict 2")
    tab.set_network(each(:lost_request(1), :lost_reply(1), :repeat(5s)))
    tab.click("Lock it in")
    wait(45s)
    expect tab.is_visible("You're locked in") and not tab.has_text(css("body"), "already locked")
    expect board_of(ann, code).grains_left == 11
  })
}

test "a move that arrives after its round has popped is refused, and doesn't land in the next" {
  play(() => {
    (ann, bo) = (joined("ann"), joined("bo"))
    code = started([ann, bo], pace: :brisk)
    bo.send(lock(code, 1, [], 0))
    tab = ann.open_tab("/games/{code}")
    wait(57s)
    tab.click("One more to pop now")
    tab.click("Predict 1")
    tab.set_network(:offline)
    tab.click("Lock it in")
    wait(5s)
    tab.set_network(:ok)
    expect becomes_true(15s, () => tab.has_text(css("body"), "Round 1 has already popped."))
    board = board_of(ann, code)
    expect board.grains_left == 12 and board.your_prediction is none
  })
}

test "reading the rules doesn't lose a half-made move" {
  play(() => {
    ann = joined("ann")
    tab = ann.open_tab("/games/{started([ann, joined("bo")])}")
    tab.click("One more to pop next round")
    tab.click("How to play")
    expect tab.is_visible("Closest scores")
    expect tab.has_text(css("dialog"), "Step away, and a stand-in plays for you")
    expect tab.has_text(css("dialog"), "rivals' grains are sure to pop, the tongue says how many.")
    tab.click("Got it")
    expect tab.texts(css(".timer output")) == ["0", "1", "0"]
  })
}

test "a player with one grain left can plant just that, and sees which numbers are too low" {
  play(() => {
    (ann, bo) = (joined("ann"), joined("bo"))
    code = started([ann, bo], rounds: 6)
    for round in 1..=4 {
      timers: Timers = if round == 1 { [:now, :now] } else { [:now, :now, :next_round] }
      ann.send(lock(code, round, timers, 0))
      bo.send(lock(code, round, [], 0))
    }

    tab = ann.open_tab("/games/{code}")
    tab.click("On to round 5")
    expect tab.is_visible("Plant up to 1 grain") and tab.texts(css(".too-low")) == ["0"]
    tab.click("One more to pop now")
    expect tab.is_disabled("One more to pop now") and tab.texts(css(".too-low")) == ["0", "1"]
  })
}

test "a player who is disabled and then enabled is still locked in" {
  play(() => {
    (ann, bo) = (joined("ann"), joined("bo"))
    code = started([ann, bo])
    bo.send(lock(code, 1, [:next_round], 2))
    (office, tab) = (signed_in("admin").open_tab("/people"), open_tab("/games/{code}"))
    office.click("Disable bo@example.com")
    sign_in_by_form(tab, "bo", "a-password")
    expect tab.is_visible("That account has been disabled.")

    office.click("Enable bo@example.com")
    sign_in_by_form(tab, "bo", "a-password")
    expect tab.is_visible("You're locked in") and tab.texts(css(".big-number")) == ["2"]
    expect tab.is_visible("You have 11 grains left in your packet.")
  })
}
