// What the page shows as rounds pop.
import test_tabs { BrowserTab, css }
import server/scenarios { becomes_true, kill, start, wait }
import ../account { joined }
import ../main { play }
import ../party { lock, started }

with scenarios, test_tabs

fn history(tab: BrowserTab) -> List<Text> {
  cells = tab.texts(css(".history tbody td"))
  width = tab.count(css(".history thead th"))
  List.filled_by(cells.size / width, row => cells[row * width..(row + 1) * width].join(" | "))
}

test "nothing shows until the last player locks in, and then the round pops for everyone" {
  play(() => {
    (ann, bo, cy) = (joined("ann"), joined("bo"), joined("cy"))
    code = started([ann, bo, cy])
    ann.send(lock(code, 1, [:now, :now, :round_after], 6))
    bo.send(lock(code, 1, [:next_round], 2))
    (anns, bos) = (ann.open_tab("/games/{code}"), bo.open_tab("/games/{code}"))
    expect anns.texts(css(".scores small")) == ["Locked in", "Locked in", "Thinking"]
    expect anns.is_visible("The totals appear once everyone has locked in.")

    cy.send(lock(code, 1, [:now], 4))
    expect becomes_true(2s, () => anns.is_visible("3 popped") and bos.is_visible("3 popped"))
    expect anns.is_visible("5 added this round, and 2 still fizzing.")
    expect anns.count(css(".mouth .burst")) == 3
      and anns.texts(css(".mouth .grain text")) == ["?", "3"]
    expect anns.texts(css(".outcomes .name")) == ["bo", "cy", "ann"]
    expect anns.texts(css(".said")) == ["said 2, 1 under", "said 4, 1 over", "said 6, 3 over"]
    expect anns.count(css(".outcomes .badge")) == 2
    expect anns.texts(css(".scores strong")) == ["0", "1", "1"]
    expect anns.is_visible("No point for you this time.")
    expect bos.is_visible("You tied for closest, and get a point!")

    wait(1s)
    anns.click("On to round 2")
    expect anns.is_disabled("One more to pop the round after") and anns.is_disabled("Lock it in")
    expect anns.texts(css(".timer output")) == ["0", "0", "0"]
    expect anns.count(css(".numbers input")) == 12
  })
}

test "the clock counts down, and whoever misses it still has their earlier grains pop" {
  play(() => {
    (ann, bo) = (joined("ann"), joined("bo"))
    code = started([ann, bo], pace: :brisk)
    ann.send(lock(code, 1, [:now], 1))
    bo.send(lock(code, 1, [:next_round, :next_round, :round_after], 0))
    tab = bo.open_tab("/games/{code}")
    expect tab.count(css(".countdown")) == 0

    ann.send(lock(code, 2, [], 9))
    wait(20500ms)
    expect tab.texts(css(".countdown")) == ["0:39 left"]
    expect becomes_true(45s, () => tab.is_visible("You missed this round."))
    expect tab.texts(css(".said")) == ["said 9, 7 over", "ran out of time"]
    expect tab.texts(css(".history thead th"))
      == ["Round", "Added", "Popped", "Fizzing", "ann", "bo"]
    expect history(tab) == ["2 | 0 | 2 | 1 | ★ 9 | missed", "1 | 4 | 1 | 3 | ★ 1 | 0"]
    expect tab.texts(css(".scores strong")) == ["2", "0"] and tab.count(css(".countdown")) == 0
  })
}

test "a half-made move lasts through a rival's move and a restart of the server" {
  play(() => {
    (ann, bo) = (joined("ann"), joined("bo"))
    code = started([ann, bo])
    tab = ann.open_tab("/games/{code}")
    tab.click("One more to pop now")
    tab.click("Predict 2")
    bo.send(lock(code, 1, [:now], 0))
    kill()
    start([])
    expect becomes_true(40s, () => tab.is_visible("Locked in"))
    wait(1s)
    tab.click("Lock it in")
    expect tab.texts(css(".said")) == ["said 2, spot on", "said 0, 2 under"]
    expect tab.is_visible("You were closest, and get a point!")
  })
}

test "a player whose packet is empty can only predict" {
  play(() => {
    (ann, bo) = (joined("ann"), joined("bo"))
    code = started([ann, bo], rounds: 5)
    for round in 1..=4 {
      ann.send(lock(code, round, [:now, :now, :next_round], 0))
      bo.send(lock(code, round, [], 0))
    }

    tab = ann.open_tab("/games/{code}")
    tab.click("On to round 5")
    expect tab.is_visible("Your packet is empty") and tab.count(css(".timer")) == 0
    expect tab.is_visible("Count everyone's. Your own share is 1.")
    tab.click("Predict 1")
    tab.click("Lock it in")
    expect tab.is_visible("Waiting for bo")
  })
}
