// Telling players apart.
import test_tabs { css }
import server/scenarios
import ../account { joined_as }
import ../lobby
import ../main { play }
import ../party { gathered }

with scenarios, test_tabs

test "namesakes are numbered as they sit, and keep their names when another leaves" {
  play(() => {
    accounts: List<Text> = ["Sam", "sam", "Sam\u{200b}", "Sam 2", "Sam"]
    sams = List.filled_by(5, i => joined_as("sam{i}", accounts[i]))
    code = gathered(sams[..4])
    tab = sams[0].open_tab("/join/{code}")
    expect tab.texts(css(".guests .name")) == ["Sam", "sam 2", "Sam 3", "Sam 2 2"]
    sams[1].send(Server.lobby.leave(code))
    sams[4].send(Server.lobby.sit_down(code))
    tab.reload()
    expect tab.texts(css(".guests .name")) == ["Sam", "Sam 3", "Sam 2 2", "Sam 2"]
    expect sams.map(sam => sam.send(Server.account.my_name())) == accounts
  })
}
