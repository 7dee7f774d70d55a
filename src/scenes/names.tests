// Telling players apart.
import tasks
import test_tabs { BrowserTab, css }
import server/scenarios
import ../account { joined, joined_as }
import ../lobby
import ../main { play }
import ../party { finished, gathered, names, pass_whole_game, starting }

with scenarios, test_tabs

test "namesakes are numbered as they sit, and keep their names when another leaves" {
  play(() => {
    accounts: List<Text> = ["Sam", "sam", "Sam\u{200b}", "Sam 2", "Sam"]
    sams = List.filled_by(5, i => joined_as("sam{i}", accounts[i]))
    code = gathered(sams[..4])
    tab = sams[0].open_tab("/join/{code}")
    expect tab.texts(css(".guests .name")) == ["Sam", "sam 2", "Sam 3", "Sam 2 2"]
    sams[1].send(Server.lobby.leave(code))
    sams[4].send(Server.lobby.sit_down(code))
    tab.reload()
    expect tab.texts(css(".guests .name")) == ["Sam", "Sam 3", "Sam 2 2", "Sam 2"]
    expect sams.map(sam => sam.send(Server.account.my_name())) == accounts
  })
}

test "namesakes who sit at the same moment get different numbers" {
  play(() => {
    sams = List.filled_by(4, i => joined_as("sam{i}", "Sam"))
    code = gathered(sams[..1])
    simulate(only: [], () => {
      _ = tasks.map_index(3, i => sams[i + 1].send(Server.lobby.sit_down(code)))
      expect names(sams[0], code) == ["Sam", "Sam 2", "Sam 3", "Sam 4"]
    })
  })
}

test "a rematch numbers afresh, host first, and the finished game keeps its names" {
  play(() => {
    (first, second) = (joined_as("first", "Sam"), joined_as("second", "Sam"))
    code = finished([first, second])
    next = second.send(Server.lobby.rematch(code))
    tab = first.open_tab("/games/{code}")
    tab.click("Join Sam 2's rematch")
    expect tab.texts(css(".guests .name")) == ["Sam", "Sam 2"]
    expect first.send(Server.lobby.room(next)).guests.map(it => it.is_you) == [false, true]
    tab.visit("/games/{code}")
    expect tab.texts(css(".standings .name")) == ["Sam", "Sam 2"]
    expect tab.is_visible("You share the win with Sam 2!")
    tab.visit("/")
    expect tab.texts(css(".rivals")) == ["With Sam"]
  })
}

test "a rematch numbers its robots afresh too" {
  play(() => {
    (ann, fizz, zap) = (joined("ann"), joined("Fizzbot"), joined("Zapbot"))
    code = gathered([ann, fizz], robots: 2)
    zap.send(Server.lobby.sit_down(code))
    expect names(ann, code) == ["ann", "Fizzbot", "Fizzbot 2", "Zapbot", "Zapbot 2"]
    ann.send(starting(ann, code))
    pass_whole_game([ann, fizz, zap], code)
    next = zap.send(Server.lobby.rematch(code))
    _ = fizz.send(Server.lobby.rematch(code))
    expect names(zap, next) == ["Zapbot", "Fizzbot", "Zapbot 2", "Fizzbot 2"]
  })
}

// Returns everyone's name in `list`, and then those of the players who are marked as robots.
fn names_and_robots(tab: BrowserTab, list: Str) -> (List<Text>, List<Text>) {
  (tab.texts(css("{list} .name")), tab.texts(css("{list} li:has(.robot) .name")))
}

test "a robot is marked in the room, the scores and the standings, and its namesake isn't" {
  play(() => {
    host = joined("Fizzbot")
    code = gathered([host])
    tab = host.open_tab("/join/{code}")
    tab.click("Add a robot")
    expected: (List<Text>, List<Text>) = (["Fizzbot", "Fizzbot 2"], ["Fizzbot 2"])
    expect names_and_robots(tab, ".guests") == expected and tab.is_visible("Robot")
    tab.click("Start the game")
    expect names_and_robots(tab, ".scores") == expected and tab.is_visible("Robot")
    pass_whole_game([host], code)
    tab.reload()
    (everyone, marked) = names_and_robots(tab, ".standings")
    expect (everyone.sorted(), marked) == expected and tab.is_visible("Robot")
  })
}
