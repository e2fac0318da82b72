import test_tabs { css }
import server/scenarios
import server/scenarios { wait }
import ./helpers/actions { add_booking, take_day_off }
import ./helpers/cast { editor, manager }
import ./helpers/samples { request }
import ./main { play }

test "the outlook leaves out days that have ended, days off and planned work"
    with scenarios, test_tabs {
  play(() => {
    (_, ben, mia) = (editor("ada", ["Rust", "Go"], 6), editor("ben", ["go"], 4), manager("mia"))
    expect add_booking(mia, request("Ownership", "Rust", 11, 5, 8)) == ""
    take_day_off(ben, 16)
    wait(24h)
    tab = mia.open_tab("/team")
    expect tab.texts(css(".outlook thead th"))[2..5] == ["Mar 1", "Mar 8", "Mar 15"]
    expect tab.texts(css(".outlook tbody tr > *")).chunks(10).map(row => row.join(" "))
      == ["Go 2 34 45 46 50 50 50 50 50", "Rust 1 18 25 30 30 30 30 30 30"]
  })
}
