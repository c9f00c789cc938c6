import test_tabs { css }
import server/scenarios
import ./account { signed_in }
import ./actions { configure }
import ./main { play }
import ./people { invited }

with scenarios

test "the sample reaches the same stages in either unit" with test_tabs {
  play(() => {
    admin = signed_in("admin")
    configure(admin, unit: each(Unit.fahrenheit, :celsius))
    tab = admin.open_tab("/settings")
    tab.click("Load a sample season")
    tab.click("Load it")

    // In Fahrenheit, their totals are 445, 512 and 794.5.
    expect tab.texts(css(".stage"))
      == ["Three leaves (V3)", "Second trifoliate (V2)", "Ten leaves (V10)"]
  })
}

test "only an admin loads the sample, and only into an empty board" {
  play(() => {
    admin = signed_in("admin")
    expect invited("vi", :adviser).0.send(Server.sample.load()) fails e and e.kind is :forbidden
    admin.send(Server.sample.load())
    expect admin.send(Server.sample.load()) fails e and e.message.contains("an empty board")
  })
}
