// Whether the rows of a list can be read on a phone. These run in Chromium.
import test_tabs { css }
import server/scenarios
import ../account { joined_as, signed_in }
import ../main { play }
import ../people

with scenarios, test_tabs

test "an admin can read each name and role on a phone, even beside a very long name" {
  play(() => {
    (admin, _) = (signed_in("admin"), joined_as("ann", "Ann Lee"))
    admin.send(Server.people.invite("Bo Diaz", "bo@example.com", :member))
    _ = joined_as("cy", "W".repeat(100))
    tab = admin.open_tab("/people")
    line = tab.bounding_box(css("nav")).height
    for width in [320, 360, 390, 1280] {
      tab.resize(width, 800)
      anns = tab.bounding_box(css("li > div:first-child", showing: "Ann Lee (ann@example.com)"))
      role = tab.bounding_boxes(css("li small", text: "member"))[0]
      expect anns.height - role.height < 2.5 * line
      expect tab.texts(css("li small")) == ["admin", "member", "member, invited", "member"]
      expect not tab.overflows_horizontally(css("html, li, li small, li button"))
    }
  })
}
