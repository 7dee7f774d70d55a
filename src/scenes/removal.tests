// What becomes of a guest whom the host removes.
import server/scenarios { TestClient, kill, start }
import ../account { joined }
import ../lobby
import ../main { play }
import ../party { gathered, id_of, names, refusal }

with scenarios

const removed = "The host removed you from this game."

test "a guest who was removed stays out of that game, and one who left may come back" {
  play(() => {
    (ann, bo, cy) = (joined("ann"), joined("bo"), joined("cy"))
    code = gathered([ann, bo, cy])
    ann.send(Server.lobby.remove(code, id_of(ann, code, 1)))
    cy.send(Server.lobby.leave(code))
    expect refusal(bo, Server.lobby.sit_down(code)) == removed
    kill()
    start([])
    expect refusal(bo, Server.lobby.sit_down(code)) == removed
    cy.send(Server.lobby.sit_down(code))
    expect names(bo, code) == ["ann", "cy"]
    expect names(ann, gathered([ann, bo])) == ["ann", "bo"]
  })
}
