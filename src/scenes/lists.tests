// Whether the rows of a list can be read on a phone. These run in Chromium.
import test_tabs { BrowserTab, css }
import server/scenarios
import ../account { joined, joined_as, signed_in }
import ../main { play }
import ../party { gathered, lock, starting, step_away }
import ../people { invited }
import ../roles { Role }
import ./fitting { expect_fits }

with scenarios, test_tabs

test "an admin can read each name and role on a phone, even beside a very long name" {
  play(() => {
    (admin, _) = (signed_in("admin"), joined_as("ann", "Ann Lee"))
    admin.send(Server.people.invite("Bo Diaz", "bo@example.com", :member))
    _ = joined_as("cy", "W".repeat(100))
    tab = admin.open_tab("/people")
    line = tab.bounding_box(css("nav")).height
    for width in [320, 360, 390, 1280] {
      tab.resize(width, 800)
      anns = tab.bounding_box(css("li > div:first-child", showing: "Ann Lee (ann@example.com)"))
      role = tab.bounding_boxes(css("li small", text: "member"))[0]
      expect anns.height - role.height < 2.5 * line
      expect tab.texts(css("li small")) == ["admin", "member", "member, invited", "member"]
      expect not tab.overflows_horizontally(css("html, li, li small, li button"))
    }
  })
}

const widths = [320, 340, 360, 375, 390, 414, 480, 600, 705, 1280]
const whole_rows = "html, .list > li, .list > li :not(svg, svg *)"

test "every kind of account has a whole row, with its own buttons under its text" {
  set_time_limit(2m)
  (viewer, name) = (each(Role.admin, :staff), each("W", "語", "long name "))
  longest = name.repeat(100 / name.char_count())
  play(() => {
    admin = signed_in("admin")
    for role in Role.all {
      address = "{role.name}{"w".repeat(50)}@{"w".repeat(60)}.example.com"
      admin.send(Server.people.invite(longest, address, role))
      admin.send(Server.people.set_disabled(invited("left-{role.name}", role).1, true))
    }

    tab = invited("ann", viewer).0.open_tab("/people")
    expect tab.count(css(".list > li")) == 8
    expect_fits(tab, whole_rows, widths)
    for width in widths {
      tab.resize(width, 800)
      rows = tab.bounding_boxes(css(".list > li"))
      texts = tab.bounding_boxes(css(".list > li > :first-child"))
      for i, row in rows { expect texts[i].width >= 0.9 * row.width }
      for button in tab.bounding_boxes(css(".list button")) {
        expect rows.count(row => row.overlaps(button)) == 1
        expect not texts.any(text => text.overlaps(button))
      }
    }
  })
}

// A game shortens a long name, but has room for one as long as a robot's.
test "the waiting room, a round's result and the standings have whole rows" {
  set_time_limit(2m)
  play(() => {
    (ann, bo) = (joined("Annie"), joined("Bonnie"))
    code = gathered([ann, bo], robots: 1)
    tab = ann.open_tab("/join/{code}")
    expect_fits(tab, whole_rows, widths)

    ann.send(starting(ann, code))
    bo.send(step_away(code))
    for round in 1..=3 {
      ann.send(lock(code, round, [:now], 0))
      tab.visit("/games/{code}")
      expect tab.is_visible(css(if round < 3 { ".outcomes .stand-in" } else { ".standings" }))
      expect_fits(tab, whole_rows, widths)
    }
  })
}
