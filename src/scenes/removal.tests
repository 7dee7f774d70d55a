// What becomes of a guest whom the host removes.
import tasks
import test_tabs { css }
import server/scenarios { becomes_true, kill, start, wait }
import ../account { joined }
import ../lobby
import ../main { play }
import ../party { finished, gathered, id_in_seat, names, pass_whole_game, refusal, starting }

with scenarios, test_tabs

const removed = "The host removed you from this game."

test "a guest who was removed stays out of that game, and one who left may come back" {
  play(() => {
    (ann, bo, cy) = (joined("ann"), joined("bo"), joined("cy"))
    code = gathered([ann, bo, cy])
    ann.send(Server.lobby.remove(code, id_in_seat(ann, code, 1)))
    cy.send(Server.lobby.leave(code))
    expect refusal(bo, Server.lobby.sit_down(code)) == removed
    kill()
    start([])
    expect refusal(bo, Server.lobby.sit_down(code)) == removed
    cy.send(Server.lobby.sit_down(code))
    expect names(bo, code) == ["ann", "cy"]
    expect names(ann, gathered([ann, bo])) == ["ann", "bo"]
  })
}

test "the host confirms a removal, and the guest then sees the room with no way to sit" {
  play(() => {
    (ann, bo) = (joined("ann"), joined("bo"))
    code = gathered([ann, bo])
    (host, guest) = (ann.open_tab("/join/{code}"), bo.open_tab("/join/{code}"))
    host.click("Remove bo")
    host.click("Keep them")
    expect names(ann, code) == ["ann", "bo"]
    host.click("Remove bo")
    host.click("Remove them")
    expect becomes_true(2s, () => guest.is_visible(removed))
    expect guest.texts(css(".guests .name")) == ["ann"] and not guest.is_visible("Take a seat")

    // He's told the same when the room is full, and is a stranger once the game has started.
    for _ in 0..7 { ann.send(Server.lobby.add_robot(code)) }
    guest.reload()
    expect guest.is_visible(removed) and refusal(bo, Server.lobby.sit_down(code)) == removed
    ann.send(starting(ann, code))
    for call in [Server.lobby.sit_down(code), Server.lobby.leave(code)] {
      expect refusal(bo, call) == refusal(bo, Server.lobby.room("NOSUCH"))
    }
  })
}

test "a guest can't dodge a removal by leaving while the host confirms it" {
  play(() => {
    (ann, bo) = (joined("ann"), joined("bo"))
    code = gathered([ann, bo])
    host = ann.open_tab("/join/{code}")
    host.click("Remove bo")
    bo.send(Server.lobby.leave(code))
    expect becomes_true(2s, () => host.count(css(".guests .name")) == 1)
    wait(1s)
    host.click("Remove them")
    expect refusal(bo, Server.lobby.sit_down(code)) == removed
  })
}

test "a guest who comes and goes as he's being removed ends up outside" {
  play(() => {
    (ann, bo) = (joined("ann"), joined("bo"))
    code = gathered([ann, bo])
    calls = [
      (copy bo, Server.lobby.leave(code)),
      (copy ann, Server.lobby.remove(code, id_in_seat(ann, code, 1))),
      (copy bo, Server.lobby.sit_down(code)),
    ]

    simulate(only: [], () => {
      _ = tasks.map_index(3, i => refusal(calls[i].0, calls[i].1))
      expect refusal(bo, Server.lobby.sit_down(code)) == removed and names(ann, code) == ["ann"]
    })
  })
}

test "a robot is removed without a question, and may be added again" {
  play(() => {
    ann = joined("ann")
    tab = ann.open_tab("/join/{gathered([ann])}")
    tab.click("Add a robot")
    tab.click("Remove Fizzbot")
    expect tab.texts(css(".guests .name")) == ["ann"]
    tab.click("Add a robot")
    expect tab.texts(css(".guests .name")) == ["ann", "Fizzbot"]
  })
}

test "a robot that's added again takes the last seat" {
  play(() => {
    ann = joined("Ann")
    tab = ann.open_tab("/join/{gathered([ann], robots: 3)}")
    tab.click("Remove Fizzbot")
    tab.click("Add a robot")
    expect tab.texts(css(".guests .name")) == ["Ann", "Zapbot", "Snapbot", "Fizzbot"]
  })
}

test "someone who is removed from a rematch is told so, and can host one if it's cancelled" {
  play(() => {
    (ann, bo) = (joined("ann"), joined("bo"))
    code = finished([ann, bo])
    (asking, tab) = (Server.lobby.rematch(code), bo.open_tab("/games/{code}"))
    next = ann.send(asking)
    expect bo.send(asking) == next
    ann.send(Server.lobby.remove(next, id_in_seat(ann, next, 1)))
    expect becomes_true(2s, () => tab.is_visible(removed))
    expect tab.is_disabled(removed) and refusal(bo, asking) == removed

    ann.send(Server.lobby.cancel(next))
    wait(2s)
    tab.click("Play again")
    expect tab.texts(css(".guests .name")) == ["bo"] and tab.is_visible("Cancel the game")
  })
}

test "a removal doesn't carry over to the game's rematch" {
  play(() => {
    (ann, bo, cy) = (joined("ann"), joined("bo"), joined("cy"))
    code = gathered([ann, bo, cy])
    ann.send(Server.lobby.remove(code, id_in_seat(ann, code, 1)))
    ann.send(starting(ann, code))
    pass_whole_game([ann, cy], code)
    next = ann.send(Server.lobby.rematch(code))
    bo.send(Server.lobby.sit_down(next))
    expect names(ann, next) == ["ann", "bo"]
  })
}
