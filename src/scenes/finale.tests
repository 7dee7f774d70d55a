// The end of a game, through the page.
import test_tabs { css }
import server/scenarios { TestClient, becomes_true, wait }
import ../account { joined }
import ../main { play }
import ../party { finished, lock, pass_round, started }

with scenarios, test_tabs

// The rounds pop 1, 2 and 4 grains. Bo scores in the first two, and Cy in the second. Ann has still
// to make the last move, when the others have said 0 and 6.
fn nearly_over(ann: TestClient, bo: TestClient, cy: TestClient) -> Text {
  code = started([ann, bo, cy])
  ann.send(lock(code, 1, [:round_after, :now], 3))
  bo.send(lock(code, 1, [:next_round], 1))
  cy.send(lock(code, 1, [], 0))
  ann.send(lock(code, 2, [], 5))
  bo.send(lock(code, 2, [:next_round, :next_round], 1))
  cy.send(lock(code, 2, [:now], 3))
  bo.send(lock(code, 3, [], 0))
  cy.send(lock(code, 3, [:now], 6))
  code
}

test "the last round pops, and only then come the winner and everyone's timers" {
  play(() => {
    (ann, bo, cy) = (joined("ann"), joined("bo"), joined("cy"))
    code = nearly_over(ann, bo, cy)
    tab = cy.open_tab("/games/{code}")
    expect not tab.is_visible("Who planted what")

    ann.send(lock(code, 3, [], 4))
    expect becomes_true(2s, () => tab.is_visible("4 popped"))
    wait(1s)
    tab.click("See who won")
    expect tab.is_visible("bo wins!") and tab.is_visible("7 grains popped in 3 rounds.")
    expect tab.texts(css(".standings .name")) == ["bo", "ann", "cy"]
    expect tab.texts(css(".place")) == ["1", "2", "2"]
    expect tab.texts(css(".standings strong")) == ["2 points", "1 point", "1 point"]
    expect tab.texts(css(".standings small"))
      == ["3 planted, 1 spot on", "2 planted, 1 spot on", "2 planted, 0 spot on"]
    expect tab.texts(css(".planted")).map(cell => cell.replace(" ", ""))
      == ["13", "2", "none", "none", "33", "2", "none", "none", "3"]
    expect tab.texts(css(".planted .next_round text")) == ["2", "3", "3"]
    expect tab.texts(css(".planted .round_after text")) == ["3"]
    expect bo.open_tab("/games/{code}").is_visible("You win!")
  })
}

test "players who tie for the most points share the win" {
  play(() => {
    (ann, bo, cy) = (joined("ann"), joined("bo"), joined("cy"))
    code = nearly_over(ann, bo, cy)
    ann.send(lock(code, 3, [], 0))
    expect ann.open_tab("/games/{code}").is_visible("bo and cy share the win!")
    tab = cy.open_tab("/games/{code}")
    expect tab.is_visible("You share the win with bo!")
    expect tab.texts(css(".place")) == ["1", "1", "3"]
  })
}

test "one player opens a rematch, a second joins it, and a third is too late" {
  play(() => {
    (ann, bo, cy) = (joined("ann"), joined("bo"), joined("cy"))
    address = "/games/{finished([ann, bo, cy])}"
    (anns, bos, cys) = (ann.open_tab(address), bo.open_tab(address), cy.open_tab(address))
    bos.click("Play again")
    wait(2s)
    anns.click("Join bo's rematch")
    expect anns.texts(css(".guests .name")) == ["bo", "ann"]
    wait(2s)
    bos.click("Start the game")
    expect becomes_true(2s, () => cys.is_visible("The rematch has started without you"))
    anns.visit(address)
    anns.click("Go to the rematch")
    expect anns.is_visible("Round 1 of 3")
  })
}

test "three players share first place, and the next is fourth" {
  play(() => {
    players = ["Ann", "Bo", "Cy", "Di"].map(name => joined(name))
    code = started(players)
    for round in 1..=3 {
      pass_round(players[..3], code, round)
      players[3].send(lock(code, round, [], 1))
    }

    (anns, dis) = (players[0].open_tab("/games/{code}"), players[3].open_tab("/games/{code}"))
    expect anns.is_visible("You share the win with Bo and Cy!")
    expect dis.is_visible("Ann, Bo and Cy share the win!")
    expect dis.texts(css(".place")) == ["1", "1", "1", "4"]
  })
}
