import test_tabs { css, open_tab, wait }
import ./rules/evening { Evening }
import ./rules/helpers { run_to }
import ./rules/inn

with test_tabs

test "everyone is drawn where the rules have them" {
  tab = open_tab("/")
  wait(20.05s)
  var evening = Evening(1)
  run_to(edit evening, 200)
  for servant in evening.staff {
    at = inn.position_of(servant.place)
    style = tab.attribute(css("#servant-{servant.who.name}"), "style") else ""
    expect style.contains("{at.along + 60}px {520 - at.height}px")
  }
}
