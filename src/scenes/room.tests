// The waiting room, through the page.
import test_tabs { BrowserTab, css, open_tab }
import server/scenarios { becomes_true, wait }
import ../account { join_by_form, joined }
import ../lobby
import ../main { play }
import ../party { gathered, refusal, started, starting }

with scenarios, test_tabs

test "a host opens a game, and sees a friend arrive by its code" {
  play(() => {
    (ann, bo) = (joined("ann").open_tab("/"), joined("bo").open_tab("/"))
    ann.type("Name of the game", "Sleepover")
    ann.type("Rounds", "8")
    ann.type("Clock", "1 day")
    ann.click("Open a game")
    expect ann.is_visible("8 rounds, with 1 day on the clock") and ann.is_disabled("Start the game")

    bo.type("Game code", ann.texts(css(".code"))[0].lower_ascii())
    bo.click("Find the game")
    bo.click("Take a seat")
    expect bo.is_visible("You're in. The host will start the game.")
    expect not bo.is_visible("Start the game") and not bo.is_visible("Remove")
    expect becomes_true(2s, () => ann.texts(css(".guests .name")) == ["ann", "bo"])
    expect ann.is_visible("2 of 8") and not ann.is_disabled("Start the game")
  })
}

test "a blank name and a wrong code are explained" {
  play(() => {
    tab = joined("ann").open_tab("/")
    tab.type("Name of the game", " ")
    tab.click("Open a game")
    expect tab.is_visible("Enter a name of up to 40 characters.")
    tab.type("Game code", "NOSUCH")
    tab.click("Find the game")
    expect tab.is_visible("There's no game with that code, or it has started without you.")
  })
}

test "a game's name can have 40 characters, however many bytes they take" {
  play(() => {
    tab = joined("ann").open_tab("/")
    tab.type("Name of the game", "a".repeat(41))
    tab.click("Open a game")
    expect tab.is_visible("Enter a name of up to 40 characters.")
    tab.type("Name of the game", "語".repeat(40))
    tab.click("Open a game")
    expect tab.texts(css("h1")) == ["語".repeat(40)] and tab.is_visible("Add a robot")
  })
}

test "a newcomer follows a link, creates an account, and lands in the waiting room" {
  play(() => {
    tab = open_tab("/join/{gathered([joined("ann")])}")
    expect tab.is_visible("You've been invited to a game. Sign in to take your seat.")
    expect not tab.is_visible("Friday fizz")
    join_by_form(tab, "bo")
    tab.click("Take a seat")
    tab.click("Leave")
    expect tab.texts(css(".guests .name")) == ["ann"]
  })
}

test "the host removes a guest, and then cancels the game" {
  play(() => {
    (ann, bo) = (joined("ann"), joined("bo"))
    address = "/join/{gathered([ann, bo])}"
    (host, guest) = (ann.open_tab(address), bo.open_tab(address))
    host.click("Remove bo")
    host.click("Remove them")
    expect becomes_true(2s, () => guest.is_visible("The host removed you from this game."))
    wait(1s)
    host.click("Cancel the game")
    host.click("Cancel it")
    expect host.address() == "/" and host.is_visible("Your games")
    expect becomes_true(2s, () => guest.has_text(css("body"), "There's no game with that code"))
  })
}

test "someone who is alone adds a robot, and plays a round against it" {
  play(() => {
    ann = joined("ann")
    tab = ann.open_tab("/join/{gathered([ann])}")
    tab.click("Add a robot")
    expect tab.texts(css(".guests .name")) == ["ann", "Fizzbot"]
    tab.click("Start the game")
    tab.click("Predict 1")
    tab.click("Lock it in")
    expect tab.is_visible("On to round 2") and tab.count(css(".said")) == 2
  })
}

test "the link that a host copies leads to the waiting room" {
  play(() => {
    ann = joined("ann")
    code = gathered([ann])
    tab = ann.open_tab("/join/{code}")
    tab.click("Copy the link")
    expect tab.copied() is some(link)
      and link.starts_with("http")
      and link.ends_with("/join/{code}")
    expect tab.is_visible("Link copied. Send it to your friends.")
  })
}

test "a full game offers no seat and no robot" {
  play(() => {
    ann = joined("ann")
    code = gathered([ann], robots: 7)
    expect not ann.open_tab("/join/{code}").is_visible("Add a robot")
    latecomer = joined("bo").open_tab("/join/{code}")
    expect latecomer.is_visible("All 8 seats are taken.")
      and not latecomer.is_visible("Take a seat")
  })
}

test "a guest who was removed can't slip back in as the host starts the game" {
  play(() => {
    (ann, bo, mal) = (joined("ann"), joined("bo"), joined("mal"))
    code = gathered([ann, bo, mal])
    host = ann.open_tab("/join/{code}")
    host.click("Remove mal")
    host.click("Remove them")
    wait(1s)
    host.set_network(:late_request(2s))
    host.click("Start the game")
    expect refusal(mal, Server.lobby.sit_down(code)) == "The host removed you from this game."
    host.set_network(:ok)
    wait(5s)
    expect host.texts(css(".scores .name")) == ["ann", "bo"]
  })
}

type LateChange = nothing | arrival | departure | swap | robot | out_and_back

test "a game starts with just the players that its host was looking at, or not at all" {
  change = each(LateChange.nothing, :arrival, :departure, :swap, :robot, :out_and_back)
  play(() => {
    (ann, bo, cy, di) = (joined("ann"), joined("bo"), joined("cy"), joined("di"))
    code = gathered([ann, bo, cy])
    host = ann.open_tab("/join/{code}")
    shown = host.texts(css(".guests .name"))
    host.set_network(:late_request(1s))
    host.click("Start the game")
    if change is :departure | :swap | :out_and_back { cy.send(Server.lobby.leave(code)) }
    if change is :arrival | :swap { di.send(Server.lobby.sit_down(code)) }
    if change is :out_and_back { cy.send(Server.lobby.sit_down(code)) }
    if change is :robot { ann.send(Server.lobby.add_robot(code)) }
    wait(5s)

    room = ann.send(Server.lobby.room(code))
    expect room.is_started == (room.guests.map(guest => guest.name) == shown)
    if not room.is_started {
      expect host.is_visible("The players have just changed. Check them, and start again.")
      host.click("Start the game")
    }

    expect host.texts(css(".scores .name")) == room.guests.map(guest => guest.name)
  })
}

test "an invitation's link works when it's typed in lower case" {
  play(() => {
    code = gathered([joined("ann")])
    expect joined("bo").open_tab("/join/{code.lower_ascii()}").is_visible("Take a seat")
  })
}

type WayIn = form | invitation_link | game_link

// The last two gaps are the space and the hyphen that a code may have when it's pasted from a chat.
test "a code's case, spaces and hyphens don't matter, whichever way it's given" {
  (way, gap) =
    (each(WayIn.form, :invitation_link, :game_link), each("", " ", "-", "\u{a0}", "\u{2011}"))
  play(() => {
    (ann, bo) = (joined("ann"), joined("bo"))
    code = if way is :game_link { started([ann, bo]) } else { gathered([ann]) }
    spelled = "{code[..3].lower_ascii()}{gap}{code[3..]}"
    tab = bo.open_tab("/")
    match way {
      :form => {
        tab.type("Game code", spelled)
        tab.click("Find the game")
      }
      :invitation_link => tab.visit("/join/{spelled.percent_encode()}")
      :game_link => tab.visit("/games/{spelled.percent_encode()}")
    }

    if way is not :game_link {
      expect tab.texts(css(".code")) == [code]
      tab.click("Take a seat")
      ann.send(starting(ann, code))
    }

    expect becomes_true(2s, () => tab.is_visible("Round 1 of 3"))
  })
}

fn paste_and_find(tab: BrowserTab, text: Str) {
  tab.visit("/")
  tab.type("Game code", "")
  tab.paste("Game code", text)
  tab.click("Find the game")
}

test "a link that's pasted in place of a code leads to its room, until the game starts" {
  play(() => {
    ann = joined("ann")
    code = gathered([ann])
    (anns, bos) = (ann.open_tab("/join/{code}"), joined("bo").open_tab("/"))
    anns.click("Copy the link")
    link = anns.copied() else panic("it was copied")
    for text in [
      copy link,
      "https://example.com/join/{code.lower_ascii()}/",
      " HTTPS://EXAMPLE.COM/JOIN/{code[..3]}-{code[3..]}. ",
      "https://example.com/join/{code}?from=chat#top",
      "{code[..3]} {code[3..]}".lower_ascii(),
    ] {
      paste_and_find(bos, text)
      expect bos.address() == "/join/{code}" and bos.is_visible("Take a seat")
    }

    not_there = "There's no game with that code, or it has started without you."
    paste_and_find(bos, "https://example.com/join/")
    expect bos.is_visible(not_there)

    ann.send(Server.lobby.add_robot(code))
    ann.send(starting(ann, code))
    paste_and_find(bos, link)
    expect bos.is_visible(not_there) and bos.address() == "/"
    paste_and_find(anns, link)
    expect becomes_true(2s, () => anns.address() == "/games/{code}")
    expect anns.is_visible("Round 1 of 3")
  })
}
