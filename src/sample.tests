import test_tabs { css }
import server/scenarios
import ./main { play }
import ./river
import ./test_outfit { open_river, test_river }
import ./test_people { invited, signed_in }

with scenarios

test "a manager loads the sample river" with test_tabs {
  play(() => {
    tab = signed_in("admin").open_tab("/camps")
    tab.click("Try a sample river")
    expect tab.texts(css("hgroup p"))
      == ["Kestrel River, 84.0 miles from Sawmill Bridge to Ferry Landing"]
  })
}

test "the sample never replaces a real river, and a leader can't load it" {
  play(() => {
    expect invited("ann").send(Server.sample.load()) fails e and e.kind is :forbidden
    manager = open_river()
    expect manager.send(Server.sample.load()) fails e and e.message.contains("already been set up")
    expect manager.send(Server.river.overview()).settings == test_river
  })
}
