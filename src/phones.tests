// Lines that have to be read whole on a phone.
import calls { Edit }
import test_tabs { BrowserTab, css }
import server/scenarios
import ./account { signed_in }
import ./main { play }
import ./test_outfit { camp_named, march }
import ./test_scouts { open_sample }
import ./closures
import ./people

with scenarios, test_tabs

fn shows_whole(tab: BrowserTab, line: Str) -> Bool {
  target = css(".list small", text: line)
  tab.is_visible(target)
    and not tab.overflows_horizontally(target)
    and not tab.overflows_horizontally(css("html"))
}

test "a phone shows a closed camp's night and reason, and Change can be pressed" {
  set_time_limit(2m)
  play(() => {
    mo = open_sample().mo
    reason = "High water over the landing"
    mo.send(
      Server.closures.close(camp_named(mo, "Survivor's Beach").id, march(4), march(5), reason)
    )
    tab = mo.open_tab("/")
    tab.resize(each(360, 390), 740)
    expect shows_whole(tab, "Survivor's Beach is closed on Thu, Mar 4, 2027: {reason}")
    tab.click("Change Scouts")
    expect tab.is_visible("Change to these camps")
  })
}

test "a phone shows the whole name of an invitation's sender" {
  set_time_limit(2m)
  play(() => {
    mo = open_sample().mo
    _ = mo.send(Server.account.rename(Edit.of("mo", "Maureen Okafor-Lindqvist")))
    mo.send(Server.people.invite("Cy", "cy@example.com", :leader))
    tab = signed_in("admin").open_tab("/people")
    tab.resize(each(360, 390), 740)
    expect shows_whole(tab, "leader, invited by Maureen Okafor-Lindqvist")
  })
}
