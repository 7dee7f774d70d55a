// The list of someone's games, through the page.
import test_tabs { css }
import server/scenarios { becomes_true, wait }
import ../account { joined }
import ../lobby
import ../main { play }
import ../party { finished, gathered, lock, pass_round, started, step_away }

with scenarios, test_tabs

test "a newcomer has no games, whatever others are playing" {
  play(() => {
    _ = finished([joined("bo"), joined("cy")])
    tab = joined("ann").open_tab("/")
    expect tab.has_text(css("main"), "You're not in a game right now.")
    expect not tab.is_visible("Finished games")
  })
}

test "the games that need your move come first, and one that you left is gone" {
  play(() => {
    (ann, bo, cy) = (joined("ann"), joined("bo"), joined("cy"))
    yours = started([bo, ann, cy], rounds: 5)
    theirs = started([ann, bo], rounds: 4)
    ann.send(lock(theirs, 1, [], 0))
    _ = gathered([ann])
    ann.send(Server.lobby.leave(gathered([cy, ann])))

    tab = ann.open_tab("/")
    expect tab.texts(css(".game-card .badge")) == ["Your move", "Waiting room", "Locked in"]
    expect tab.texts(css(".rivals")) == ["With bo, cy", "Nobody else yet", "With bo"]

    // A little of the five minutes has gone, and the time is rounded down.
    expect tab.texts(css(".progress")) == ["Round 1 of 5", "Round 1 of 4, pops in 4 minutes"]

    bo.send(lock(theirs, 1, [], 0))
    expect becomes_true(2s, () => tab.texts(css(".progress")) == ["Round 2 of 4", "Round 1 of 5"])
    wait(1s)
    tab.click(css(".game-card", showing: "With bo, cy"))
    expect tab.address() == "/games/{yours}"
    tab.back()
    tab.click(css(".game-card", showing: "Nobody else yet"))
    expect tab.is_visible("Add a robot")
  })
}

test "the games that you're away from come last, whether or not you're locked in" {
  play(() => {
    (ann, bo, cy) = (joined("ann"), joined("bo"), joined("cy"))
    bo.send(lock(started([ann, bo]), 1, [], 0))
    _ = gathered([ann, bo])
    (idle, running) = (started([ann, bo]), started([ann, bo, cy]))
    for code in [idle, copy running] { bo.send(step_away(code)) }
    ann.send(lock(running, 1, [], 0))
    expect bo.open_tab("/").texts(css(".game-card .badge"))
      == ["Waiting room", "Locked in", "You're away", "You're away"]
    expect cy.open_tab("/").texts(css(".game-card .badge")) == ["Your move"]
  })
}

test "your record counts finished games, newest first, and a shared win as a win" {
  play(() => {
    (ann, bo, cy) = (joined("ann"), joined("bo"), joined("cy"))
    _ = finished([ann, bo, cy])
    (lost, unfinished) = (started([ann, bo]), started([ann, cy]))
    for round in 1..=3 {
      ann.send(lock(lost, round, [], round - 1))
      bo.send(lock(lost, round, [], 0))
    }

    pass_round([ann, cy], unfinished, 1)

    tab = ann.open_tab("/")
    expect tab.texts(css(".stats dd")) == ["2", "1", "4"]
    expect tab.texts(css(".past-games td:nth-child(3)")) == ["2 of 2", "1 of 3"]
    expect tab.texts(css(".past-games td:nth-child(4)")) == ["1", "3"]
    expect tab.count(css(".game-card")) == 1
  })
}

test "on the 1-minute clock, your list gives the seconds that you have left" {
  play(() => {
    (ann, bo) = (joined("ann"), joined("bo"))
    code = started([ann, bo], pace: :brisk)
    bo.send(lock(code, 1, [], 0))
    wait(20500ms)
    tab = ann.open_tab("/")
    expect tab.texts(css(".game-card .badge")) == ["Your move"]
    expect tab.texts(css(".progress")) == ["Round 1 of 3, pops in 39 seconds"]
  })
}

test "on the 1-day clock, the countdown gives hours and minutes, and your list whole hours" {
  play(() => {
    (ann, bo) = (joined("Ann"), joined("Bo"))
    code = started([ann, bo], pace: :slow)
    ann.send(lock(code, 1, [], 0))
    wait(90m + 30s)
    expect bo.open_tab("/games/{code}").texts(css(".countdown")) == ["22 h 29 min left"]
    tab = bo.open_tab("/")
    expect tab.texts(css(".game-card .badge")) == ["Your move"]
    expect tab.texts(css(".progress")) == ["Round 1 of 3, pops in 22 hours"]
  })
}

test "your record counts all your finished games, and lists 25 to a page" {
  play(() => {
    (ann, bo) = (joined("Ann"), joined("Bo"))
    for _ in 0..26 {
      _ = finished([ann, bo])
      wait(1s)  // An account can only make 20 calls a second.
    }

    tab = ann.open_tab("/")
    expect tab.texts(css(".stats dd")) == ["26", "26", "78"]
    expect tab.count(css(".past-games tbody tr")) == 25
    tab.click("Next page")
    expect tab.count(css(".past-games tbody tr")) == 1
  })
}

test "a wrong address, or one that's for staff, leads back to your games" {
  (address, reason) = each(
    ("/nowhere", "There's nothing at this address."),
    ("/people", "You don't have permission to do that."),
  )
  play(() => {
    tab = joined("Ann").open_tab(address)
    expect tab.is_visible(reason)
    tab.click("Back to your games")
    expect tab.is_visible("Your games")
  })
}
