// The line that says how many of the rivals' grains are sure to pop.
import test_tabs { BrowserTab, css }
import server/scenarios { TestClient, becomes_true, kill, start, wait }
import ../../share/candy { Timer }
import ../account { joined }
import ../main { play }
import ../party { board_of, lock, pass_round, play_round, started, step_away }

with scenarios, test_tabs

fn friends() -> List<TestClient> { ["ann", "bo", "cy"].map(name => joined(name)) }

fn about_rivals(tab: BrowserTab) -> List<Text> {
  tab.texts(css(".legend span")).filter(line => line.contains("rivals") or line.contains("of them"))
}

fn seen_by(player: TestClient, code: Str) -> List<Text> {
  about_rivals(player.open_tab("/games/{code}"))
}

test "grains that have waited two rounds are sure to pop, on every screen until they do" {
  play(() => {
    players = friends()
    [ann, bo, cy] = players else panic("there are three")
    code = started(players, rounds: 6)
    play_round(players, code, 1, [[], [:round_after, :round_after], []])
    expect seen_by(ann, code) == ["2 still fizzing from rivals"]

    pass_round(players, code, 2)
    lines: List<Text> = ["2 still fizzing from rivals", "At least 2 of them pop in round 3"]
    tabs = players.map(player => player.open_tab("/games/{code}"))
    expect tabs.map(about_rivals) == [lines, [], lines]
    for tab in tabs { tab.click("On to round 3") }
    expect tabs.all(tab => tab.is_visible("Lock it in"))
    expect tabs.map(about_rivals) == [lines, [], lines]

    anns = tabs[0]
    bo.send(lock(code, 3, [], 0))
    expect becomes_true(2s, () => anns.is_visible("Locked in")) and about_rivals(anns) == lines
    wait(1s)
    anns.click("Predict 2")
    anns.click("Lock it in")
    expect anns.is_visible("You're locked in") and about_rivals(anns) == lines
    anns.click("Step away")
    anns.click("Yes, step away")
    expect anns.is_visible("A stand-in is playing for you") and about_rivals(anns) == lines

    cy.send(lock(code, 3, [], 0))
    expect becomes_true(2s, () => tabs.all(tab => tab.is_visible("Round 4 of 6")))
    expect tabs.all(tab => about_rivals(tab).is_empty())
  })
}

test "each player has their own number, which makes more predictions faint but refuses none" {
  play(() => {
    players = friends()
    [ann, bo, cy] = players else panic("there are three")
    code = started(players, rounds: 6)
    play_round(players, code, 1, [[:round_after], List.filled(3, Timer.round_after), []])
    play_round(players, code, 2, [[], [], [:round_after, :round_after]])
    expect players.map(player => seen_by(player, code)) == [
      ["5 still fizzing from rivals", "At least 3 of them pop in round 3"],
      ["3 still fizzing from rivals", "At least 1 of them pops in round 3"],
      ["4 still fizzing from rivals", "At least 4 of them pop in round 3"],
    ]

    tab = ann.open_tab("/games/{code}")
    tab.click("On to round 3")
    expect tab.is_visible("Count everyone's. Your own share is 1.")
    expect tab.texts(css(".too-low")) == ["0", "1", "2", "3"]
    tab.click("One more to pop now")
    expect tab.is_visible("Count everyone's. Your own share is 2.")
    expect tab.texts(css(".too-low")) == ["0", "1", "2", "3", "4"]
    tab.click("One fewer to pop now")
    tab.click("Predict 0")
    tab.click("Lock it in")
    expect tab.is_visible("You're locked in") and tab.texts(css(".big-number")) == ["0"]

    // A faint prediction scores like any other, if it's the closest.
    for player in [copy bo, copy cy] { player.send(lock(code, 3, [], 9)) }
    expect board_of(ann, code).history[2].outcomes.map(it => it.has_point) == [true, false, false]

    lines: List<Text> = ["2 still fizzing from rivals", "At least 2 of them pop in round 4"]
    expect seen_by(ann, code) == lines and seen_by(bo, code) == lines
    kill()
    start([])
    expect seen_by(ann, code) == lines and seen_by(bo, code) == lines
  })
}

test "in the last round all of the rivals' grains are sure to pop, and its result has no line" {
  play(() => {
    players = friends()
    code = started(players, rounds: 3)
    play_round(players, code, 1, [[], [:round_after], []])
    play_round(players, code, 2, [[], [], [:next_round, :next_round]])
    tabs = players.map(player => player.open_tab("/games/{code}"))
    expect tabs.map(about_rivals) == [
      ["3 still fizzing from rivals", "At least 3 of them pop in round 3"],
      ["2 still fizzing from rivals", "At least 2 of them pop in round 3"],
      ["1 still fizzing from rivals", "At least 1 of them pops in round 3"],
    ]

    pass_round(players, code, 3)
    expect becomes_true(2s, () => tabs.all(tab => tab.is_visible("3 popped")))
    expect tabs.all(tab => about_rivals(tab).is_empty())
  })
}

test "robots are rivals, and the line is there while you're away and yet to move" {
  play(() => {
    players = [joined("ann"), joined("bo")]
    code = started(players, rounds: 3, robots: 6)
    play_round(players, code, 1, [[], [:round_after, :round_after]])
    pass_round(players, code, 2)
    players[0].send(step_away(code))
    fizzing = board_of(players[0], code).history[1].fizzing
    expect fizzing > 2

    tab = players[0].open_tab("/games/{code}")
    tab.click("On to round 3")
    expect tab.is_visible("It locks in along with the round's first person.")
    expect about_rivals(tab)
      == ["{fizzing} still fizzing from rivals", "At least {fizzing} of them pop in round 3"]
  })
}

test "a stand-in counts the grains that are sure to pop, though a person needn't" {
  play(() => {
    players = friends()
    [ann, bo, cy] = players else panic("there are three")
    three = List.filled(3, Timer.round_after)
    for _ in 0..5 {
      code = started(players, rounds: 12)
      play_round(players, code, 1, [[], three, three])
      pass_round(players, code, 2)
      ann.send(step_away(code))
      bo.send(lock(code, 3, [], 0))
      anns = board_of(ann, code)
      prediction = anns.your_prediction else panic("her stand-in has moved")
      expect prediction >= anns.grains.count(grain => grain.pops_in == 3) + 6

      tab = cy.open_tab("/games/{code}")
      tab.click("On to round 3")
      expect tab.texts(css(".too-low")) == ["0", "1", "2", "3", "4", "5"]
      tab.click("Predict 0")
      tab.click("Lock it in")
      expect board_of(cy, code).history[2].outcomes[2].prediction == 0
      tab.close()
    }
  })
}

test "a robot counts the grains that are sure to pop" {
  play(() => {
    players = [joined("ann"), joined("bo")]
    three = List.filled(3, Timer.round_after)
    for _ in 0..5 {
      code = started(players, rounds: 12, robots: 1)
      play_round(players, code, 1, [three, three])
      for round in 2..=12 { pass_round(players, code, round) }
      over = board_of(players[0], code)
      robots = over.history[2].outcomes[2]
      own_share = over.grains.count(it => it.player_id == robots.player_id and it.pops_in == 3)
      expect (robots.prediction else panic("a robot predicts")) >= own_share + 6
    }
  })
}
