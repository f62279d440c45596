import calls { Edit, Seen }
import tasks
import test_tabs { BrowserTab, css }
import server/scenarios { TestClient, checkpoint, kill, move_clock, start, wait }
import ../share/terms { any_hours, shift }
import ./account { joined }
import ./club {
  TestBooth, first_offer, news_since, offer, open_booth, saturday, skip_to_saturday, sunday,
  withdraw_offer,
}
import ./days
import ./main { play }
import ./people { invited }
import ./shifts

with scenarios

// The grill needs two all day, and the till one.
fn empty_booth() -> TestBooth {
  booth = open_booth()
  booth.need(booth.grill, 8, 14, 2)
  booth.need(booth.till, 8, 14, 1)
  booth
}

// Returns the booth, Ann, Bo and Cy. Ann offers last, so that no list is in order by chance. Their
// mail so far has come.
fn staffed_booth() -> (TestBooth, TestClient, TestClient, TestClient) {
  (booth, cy, bo, ann) = (empty_booth(), joined("Cy"), joined("Bo"), joined("Ann"))
  booth.put_down(cy, shift(booth.till, 8, 11))
  booth.put_down(bo, shift(booth.till, 12, 14))
  booth.put_down(ann, shift(booth.grill, 8, 14))
  wait(30s)
  (booth, ann, bo, cy)
}

fn listed(found: [Cut]) -> List<Text> {
  found.map(cut => "{cut.name} {cut.job_name} {cut.lost.span.from}-{cut.lost.span.to}")
}

fn cut_letter(hours: Str, lost: Str) -> Text {
  "The booth's hours on Saturday, March 6 are now {hours}. You're no longer down for {lost}."
}

test "the question lists each lost stretch, the earliest first and then by name" {
  play(() => {
    (booth, _, _, _) = staffed_booth()
    expect listed(booth.cuts_for(8, 12)) == ["Ann Grill 12-14", "Bo Till 12-14"]
    expect listed(booth.cuts_for(9, 13))
      == ["Ann Grill 8-9", "Cy Till 8-9", "Ann Grill 13-14", "Bo Till 13-14"]
    expect listed(booth.cuts_for(15, 18)) == ["Ann Grill 8-14", "Cy Till 8-11", "Bo Till 12-14"]
    expect booth.cuts_for(8, 14).is_empty() and booth.cuts_for(0, 24).is_empty()

    booth.put_down(joined("ábel"), shift(booth.grill, 13, 14))
    expect listed(booth.cuts_for(8, 13)) == ["ábel Grill 13-14", "Ann Grill 13-14", "Bo Till 13-14"]
  })
}

test "the hour that's under way can be cut, but not one that's over" {
  play(() => {
    (booth, _, _, _) = staffed_booth()
    skip_to_saturday(10)
    move_clock(5m)
    expect listed(booth.cuts_for(8, 10)) == ["Ann Grill 10-14", "Cy Till 10-11", "Bo Till 12-14"]
    (from, to, worked) =
      each((9, 14, "8 am to 9 am"), (8, 9, "9 am to 10 am"), (12, 14, "8 am to 10 am"))
    expect booth.cuts_for(from, to) fails e
      and e.message == "Ann was down for Grill from {worked}, and hours that are over can't be cut."
  })
}

test "closing early trims one shift and drops another, and tells just those two" {
  play(() => {
    (booth, ann, bo, cy) = staffed_booth()
    since = checkpoint()
    booth.change_hours(8, 12)
    wait(30s)
    if each(false, true) {
      kill()
      start([])
      wait(30s)
    }

    expect booth.roster_lines() == ["Ann Grill 8-12", "Cy Till 8-11"] and booth.roster_hours() == 7
    expect booth.day().open == Span { from: 8, to: 12 } and booth.day().needs.total() == 12
    expect news_since(since) == [
      ("Ann", cut_letter("8 am to noon", "Grill from noon to 2 pm")),
      ("Bo", cut_letter("8 am to noon", "Till from noon to 2 pm")),
    ]

    offered = [ann, bo, cy].map(member => first_offer(member))
    expect offered.map(it => copy it.terms)
      == [any_hours(6, 8, 14), any_hours(2, 12, 14), any_hours(3, 8, 11)]
    expect not offered.any(it => it.is_withdrawn)
  })
}

test "a shift can lose both ends, and one email names them" {
  play(() => {
    (booth, _, _, _) = staffed_booth()
    since = checkpoint()
    booth.change_hours(9, 13)
    wait(30s)
    expect booth.roster_lines() == ["Ann Grill 9-13", "Bo Till 12-13", "Cy Till 9-11"]
    expect news_since(since) == [
      ("Ann", cut_letter("9 am to 1 pm", "Grill from 8 am to 9 am or Grill from 1 pm to 2 pm")),
      ("Bo", cut_letter("9 am to 1 pm", "Till from 1 pm to 2 pm")),
      ("Cy", cut_letter("9 am to 1 pm", "Till from 8 am to 9 am")),
    ]
  })
}

test "someone with several offers gets one email, and keeps their shift on another day" {
  play(() => {
    (booth, ann) = (empty_booth(), joined("Ann"))
    booth.organizer.send(Server.days.add(sunday, Span { from: 8, to: 14 }, saturday))
    booth.put_down(ann, shift(booth.till, 12, 14))
    booth.put_down(ann, shift(booth.grill, 8, 10))
    booth.put_down(ann, shift(booth.grill, 8, 14), date: sunday)

    wait(30s)
    since = checkpoint()
    booth.change_hours(9, 12)
    wait(30s)
    expect booth.roster_lines() == ["Ann Grill 9-10", "Ann Grill 8-14"]
    expect news_since(since)
      == [("Ann", cut_letter("9 am to noon", "Grill from 8 am to 9 am or Till from noon to 2 pm"))]
  })
}

test "a day that's under way can close early" {
  play(() => {
    (booth, _, _, _) = staffed_booth()
    skip_to_saturday(10)
    move_clock(5m)
    expect listed(booth.cuts_for(8, 11)) == ["Ann Grill 11-14", "Bo Till 12-14"]
    booth.change_hours(8, 11)
    expect booth.roster_lines() == ["Ann Grill 8-11", "Cy Till 8-11"] and booth.roster_hours() == 6
  })
}

test "an accept that arrives once a listed hour is over saves nothing" {
  play(() => {
    (booth, _, _, _) = staffed_booth()
    skip_to_saturday(12)
    (shown, since) = (booth.cuts_for(8, 12), checkpoint())
    move_clock(1h)
    expect booth.accept_cuts(8, 12, shown) fails e
      and e.message.starts_with("Ann was down for Grill from noon to 1 pm, and hours that are over")
    wait(30s)
    expect booth.day().open.to == 14 and booth.roster_hours() == 11 and news_since(since).is_empty()
  })
}

test "lost hours are proposed again, and lengthening the day brings back no shift" {
  play(() => {
    (booth, di) = (empty_booth(), joined("Di"))
    offer(di, any_hours(3, 8, 14, [booth.till]))
    booth.assign(di, shift(booth.grill, 11, 14))
    booth.change_hours(8, 12)
    expect booth.roster_lines() == ["Di Grill 11-12"]
    expect booth.proposed_shifts() == [shift(booth.grill, 9, 11)]

    wait(30s)
    since = checkpoint()
    booth.accept_cuts(8, 14, [])
    wait(30s)
    expect booth.roster_lines() == ["Di Grill 11-12"] and news_since(since).is_empty()
    expect booth.day().open.to == 14 and booth.day().needs.between(12, 24).total() == 0
  })
}

test "only an organizer can see the question or change the hours" {
  play(() => {
    (booth, ann, _, _) = staffed_booth()
    (shown, open) = (Seen.of(booth.cuts_for(8, 12)), Span { from: 8, to: 12 })
    expect ann.send(Server.days.cuts_for(saturday, open)) fails e and e.kind is :forbidden
    expect ann.send(
      Server.days.change_hours(saturday, shown, Edit.of(booth.day().open, open))
    ) fails e and e.kind is :forbidden
    expect booth.day().open.to == 14 and booth.roster_hours() == 11
  })
}

test "a cut races a confirmation outside the new hours, and only one of them is saved" {
  play(() => {
    ((booth, _, _, _), di, (olga, _)) = (staffed_booth(), joined("Di"), invited("olga", :organizer))
    offer(di, any_hours(1, 13, 14))
    (offered, change) = (first_offer(di), Edit.of(booth.day().open, Span { from: 8, to: 12 }))
    racing = [
      booth.organizer.new_call(
        Server.days.change_hours(saturday, Seen.of(booth.cuts_for(8, 12)), change)
      ),
      olga.new_call(
        Server.shifts.assign(offered.id, Seen.of(offered.terms), shift(booth.grill, 13, 14))
      ),
    ]

    replies = simulate(only: [], () => tasks.map_index(2, index => racing[index].send()))
    outcome =
      (replies.map(reply => Int(reply.status())), Int(booth.day().open.to), booth.roster_hours())
    expect outcome == ([200, 400], 12, 7) or outcome == ([400, 200], 14, 12)
  })
}

// ## The page

fn save_hours(booth: TestBooth, starts: Str, ends: Str) -> BrowserTab {
  tab = booth.organizer.open_tab("/setup/{saturday}")
  tab.click("Change hours")
  tab.type("Work starts", starts)
  tab.type("Work ends", ends)
  tab.click("Save")
  tab
}

const ann_at_noon = "Ann Grill noon to 2 pm"
const bo_at_noon = "Bo Till noon to 2 pm"

test "backing out of the question changes nothing" with test_tabs {
  play(() => {
    (booth, _, _, _) = staffed_booth()
    (since, tab) = (checkpoint(), save_hours(booth, "8 am", "noon"))
    expect tab.is_visible("Change the hours to 8 am to noon?")
      and tab.count(css("dialog .alert")) == 0
    expect tab.texts(css(".cuts li")) == [ann_at_noon, bo_at_noon]

    // A second Enter mustn't accept a list that hasn't been read.
    tab.press("enter")
    if each(true, false) {
      tab.click("Go back")
      expect tab.value("Work ends") == "12"
      tab.click("Cancel")
    } else {
      tab.press("escape")
    }

    wait(30s)
    expect tab.count(css("dialog[open]")) == 0
      and tab.is_visible("18 hours of help, from 8 am to 2 pm")
    expect booth.day().open.to == 14 and booth.roster_hours() == 11 and news_since(since).is_empty()
  })
}

test "an accept cuts the shifts once, even if its reply is lost" with test_tabs {
  play(() => {
    (booth, ann, _, _) = staffed_booth()
    (since, tab) = (checkpoint(), save_hours(booth, "9 am", "1 pm"))
    expect tab.texts(css(".cuts li")) == [
      "Ann Grill 8 am to 9 am",
      "Cy Till 8 am to 9 am",
      "Ann Grill 1 pm to 2 pm",
      "Bo Till 1 pm to 2 pm",
    ]

    tab.set_network(each(:ok, :lost_reply(1)))
    tab.click("Cut shifts and save")
    wait(30s)
    expect tab.count(css("dialog[open]")) == 0
      and tab.is_visible("12 hours of help, from 9 am to 1 pm")
    expect ann.open_tab("/").texts(css(".ticket strong")) == ["9 am to 1 pm", "Grill"]
    expect news_since(since).map(it => copy it.0) == ["Ann", "Bo", "Cy"]
  })
}

test "a shift that's confirmed meanwhile stops the accept only if it would be cut" with test_tabs {
  play(() => {
    ((booth, _, _, _), (olga, _)) = (staffed_booth(), invited("olga", :organizer))
    (tab, from) = (save_hours(booth, "8 am", "noon"), each(13, 8))
    TestBooth { ..booth, organizer: olga }.put_down(
      joined("Di"),
      shift(booth.grill, from, from + 1),
    )
    wait(30s)
    since = checkpoint()
    tab.click("Cut shifts and save")
    wait(30s)
    if from == 13 {
      expect tab.is_visible("The list has changed, so nothing was saved.")
      expect tab.is_focused(css("dialog[open] h2"))
      expect tab.texts(css(".cuts li")) == [ann_at_noon, bo_at_noon, "Di Grill 1 pm to 2 pm"]
      expect booth.day().open.to == 14
        and booth.roster_hours() == 12
        and news_since(since).is_empty()
      tab.click("Cut shifts and save")
      wait(30s)
    }

    expect tab.count(css("dialog[open]")) == 0 and booth.day().open.to == 12
    expect (booth.roster_hours(), news_since(since).size)
      == if from == 13 { (7, 3) } else { (8, 2) }
  })
}

test "a list that has shrunk is shown again, and with nothing to cut there's no question"
    with test_tabs {
  play(() => {
    (booth, ann, bo, _) = staffed_booth()
    tab = save_hours(booth, "8 am", "noon")
    withdraw_offer(bo)
    tab.click("Cut shifts and save")
    expect tab.texts(css(".cuts li")) == [ann_at_noon]
    booth.organizer.send(Server.shifts.cancel(first_offer(ann).id, shift(booth.grill, 8, 14)))
    tab.click("Cut shifts and save")
    expect tab.is_visible("Nobody would lose any confirmed hours now.")
      and booth.day().open.to == 14

    wait(30s)
    since = checkpoint()
    if each(true, false) {
      tab.click("Save")
    } else {
      expect save_hours(booth, "8 am", "noon").count(css("dialog[open]")) == 0
    }

    wait(30s)
    expect booth.day().open.to == 12 and booth.roster_hours() == 3 and news_since(since).is_empty()
  })
}

test "another organizer's new hours take the question away" with test_tabs {
  play(() => {
    ((booth, _, _, _), (olga, _)) = (staffed_booth(), invited("olga", :organizer))
    tab = save_hours(booth, "8 am", "noon")
    if each(true, false) {
      tab.set_network(:late_request(5s))
      tab.click("Cut shifts and save")
    }

    TestBooth { ..booth, organizer: olga }.change_hours(7, 14)
    wait(30s)
    expect tab.count(css(".cuts")) == 0
      and (tab.value("Work starts"), tab.value("Work ends")) == ("7", "12")
    expect booth.day().open == Span { from: 7, to: 14 } and booth.roster_hours() == 11
  })
}

test "hours that would cut what's been worked get a reason, and no question" with test_tabs {
  play(() => {
    (booth, _, _, _) = staffed_booth()
    skip_to_saturday(10)
    tab = save_hours(booth, "9 am", "noon")
    expect tab.has_text(
      css("dialog[open]"),
      "Ann was down for Grill from 8 am to 9 am, and hours that are over can't be cut.",
    )
    expect tab.count(css(".cuts")) == 0 and booth.roster_hours() == 11
  })
}
