// The form in which an organizer chooses someone's shift by hand.
import test_tabs { BrowserTab, css }
import server/scenarios { TestClient, checkpoint, wait }
import ../share/terms { any_hours, shift }
import ./account { joined }
import ./club { TestBooth, change_offer, first_offer, offer, open_booth }
import ./letters { news_since }
import ./main { play }

with scenarios

// Both jobs need one all day. Bo has offered any three hours, and an organizer has pressed his
// name.
fn open_bos_form() -> (TestBooth, TestClient, BrowserTab) {
  (booth, bo) = (open_booth(), joined("Bo"))
  booth.need(booth.grill, 8, 14, 1)
  booth.need(booth.till, 8, 14, 1)
  offer(bo, any_hours(3, 8, 14))
  tab = booth.organizer.open_tab("/plan")
  tab.click("Bo")
  (booth, bo, tab)
}

fn boxes(tab: BrowserTab) -> List<Text> { ["Job", "From", "Until"].map(it => tab.value(it)) }

test "someone else's offer doesn't change the job or the hours that are confirmed" with test_tabs {
  play(() => {
    (booth, bo, tab) = open_bos_form()
    var chosen = copy booth.proposals()[0].shift
    expect chosen.job_id == booth.till
    if each(true, false) {
      tab.type("From", "11 am")
      tab.type("Until", "1 pm")
      chosen = shift(booth.till, 11, 13)
    }

    left = boxes(tab)
    offer(joined("Cy"), any_hours(6, 8, 14, [booth.grill]))
    wait(5s)
    expect tab.is_visible("Cy") and boxes(tab) == left
    tab.click("Confirm this shift")
    expect first_offer(bo).shifts == [chosen]
  })
}

test "a choice that's no longer possible is refused, and isn't swapped for another" with test_tabs {
  play(() => {
    ((booth, bo, tab), cy) = (open_bos_form(), joined("Cy"))
    tab.type("From", "11 am")
    tab.type("Until", "1 pm")
    (left, since) = (boxes(tab), checkpoint())
    offer(cy, any_hours(6, 8, 14, [booth.grill]))
    is_ruled_out = each(false, true)
    if is_ruled_out {
      change_offer(bo, any_hours(3, 8, 14, [booth.till]))
    } else {
      booth.assign(cy, shift(booth.till, 8, 14))
    }

    wait(5s)
    tab.click("Confirm this shift")
    if is_ruled_out {
      expect tab.has_text(css("dialog"), "changed since you opened it")
      tab.click("Confirm this shift")
      expect tab.has_text(css("dialog"), "That goes beyond what Bo offered.")
    } else {
      expect tab.has_text(css("dialog"), "Till doesn't need anyone else for all of 11 am to 1 pm.")
    }

    wait(30s)
    expect boxes(tab) == left and first_offer(bo).shifts.is_empty()
    expect not news_since(since).any(it => it.0 == "Bo")
  })
}
