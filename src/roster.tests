import test_tabs { BrowserTab, css }
import server/scenarios { becomes_true, wait }
import ../share/terms { any_hours, shift }
import ./account { joined }
import ./club { TestBooth, offer, open_booth, saturday }
import ./days
import ./main { play }

test "the roster has the confirmed shifts in order, and adds up those that are shown"
    with scenarios, test_tabs {
  play(() => {
    booth = open_booth()
    booth.need(booth.grill, 8, 14, 1)
    offer(joined("Ann"), any_hours(3, 10, 13))
    offer(joined("Bo"), any_hours(2, 8, 10))
    booth.confirm_all()
    offer(joined("Cy"), any_hours(1, 13, 14))

    tab = booth.organizer.open_tab("/roster")
    expect tab.texts(css("tbody td")).filter(text => not text.is_blank()).join(" | ")
      == "Bo | Saturday, March 6 | 8 am to 10 am | Grill | 2 | Ann | Saturday, March 6 | 10 am to 1 pm | Grill | 3"
    expect tab.is_visible("2 shifts, 5 hours")
    tab.type(css("input[type=search]"), "Ann")
    expect becomes_true(5s, () => tab.is_visible("1 shift, 3 hours"))
  })
}

const thursday = time.Date { year: 2027, month: 3, day: 4 }

// It's open on Thursday too, and each job needs several people in every hour.
fn two_day_booth() -> TestBooth {
  booth = open_booth()
  for job_id in [copy booth.grill, copy booth.till] { booth.need(job_id, 8, 14, 9) }
  booth.organizer.send(Server.days.add(thursday, booth.day().open, saturday))
  booth
}

fn open_roster() -> BrowserTab {
  (booth, ann, bo) = (two_day_booth(), joined("Ann"), joined("Bo"))
  booth.put_down(bo, shift(booth.grill, 12, 14))
  booth.put_down(ann, shift(booth.grill, 8, 12))
  booth.put_down(ann, shift(booth.grill, 10, 11), date: thursday)
  booth.organizer.open_tab("/roster")
}

fn search(tab: BrowserTab, words: Str) {
  tab.type(css("input[type=search]"), words)
  wait(2s)
}

fn column(tab: BrowserTab, position: Int) -> List<Text> {
  tab.texts(css("tbody td:nth-child({position})")).filter(text => not text.is_blank())
}

test "a search finds a day or a time, and the total and the printout have just those rows"
    with scenarios, test_tabs {
  play(() => {
    tab = open_roster()
    for (words, total) in [
      ("Saturday", "2 shifts, 6 hours"), ("noon", "2 shifts, 6 hours"),
      ("Ann Saturday", "1 shift, 4 hours"), ("8 am", "1 shift, 4 hours"),
      ("March", "3 shifts, 7 hours"), ("Grill", "3 shifts, 7 hours"),
      ("thursday", "1 shift, 1 hour"),
    ] {
      search(tab, words)
      expect tab.texts(css("hgroup p")) == [total]
    }

    tab.set_printing(true)
    expect tab.texts(css("tbody tr")) == ["Ann Thursday, March 4 10 am to 11 am Grill 1"]
    expect tab.is_visible("1 shift, 1 hour")
  })
}

test "Day and Time sort by the calendar and the clock" with scenarios, test_tabs {
  play(() => {
    tab = open_roster()
    tab.click(css("th button", text: "Time"))
    expect column(tab, 3) == ["8 am to noon", "10 am to 11 am", "noon to 2 pm"]
    tab.click(css("th button", text: "Day"))
    expect column(tab, 2) == ["Thursday, March 4", "Saturday, March 6", "Saturday, March 6"]
  })
}

// This takes its words from the screen, so it also covers any column that's added later. The
// numbers are there because a row's date and hours are kept as numbers that it doesn't show.
test "any word finds just the rows that show it, whatever its case" with scenarios, test_tabs {
  set_time_limit(120s)
  play(() => {
    tab = open_roster()
    rows = tab.texts(css("tbody tr"))
    var words = Set.of(rows.join(" ").split(' ').list().map(word => Text(word.upper_ascii())))
    for number in [0, 3, 7, 12, 14, 2027] { words.add("{number}") }
    for word in words {
      search(tab, word)
      showing = rows.filter(row => row.upper_ascii().contains(word))
      expect tab.texts(css("tbody tr")).filter(row => rows.has(row)) == showing
    }
  })
}
