import test_tabs { css }
import server/scenarios { becomes_true }
import ../share/terms { any_hours }
import ./account { joined }
import ./club { offer, open_booth }
import ./main { play }

test "the roster has the confirmed shifts in order, and adds up those that are shown"
    with scenarios, test_tabs {
  play(() => {
    booth = open_booth()
    booth.need(booth.grill, 8, 14, 1)
    offer(joined("Ann"), any_hours(3, 10, 13))
    offer(joined("Bo"), any_hours(2, 8, 10))
    booth.confirm_all()
    offer(joined("Cy"), any_hours(1, 13, 14))

    tab = booth.organizer.open_tab("/roster")
    expect tab.texts(css("tbody td")).filter(text => not text.is_blank()).join(" | ")
      == "Bo | Saturday, March 6 | 8 am to 10 am | Grill | 2 | Ann | Saturday, March 6 | 10 am to 1 pm | Grill | 3"
    expect tab.is_visible("2 shifts, 5 hours")
    tab.type(css("input[type=search]"), "Ann")
    expect becomes_true(5s, () => tab.is_visible("1 shift, 3 hours"))
  })
}
