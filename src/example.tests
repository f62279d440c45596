// The example in README.md, step by step. Change them together.
import test_tabs { BrowserTab, css, open_tab }
import server/scenarios { becomes_true, checkpoint, day, move_clock }
import ./account { mailed_code, signed_in }
import ./main { play }

test "README.md's example goes from an empty server to the roster" with scenarios, test_tabs {
  set_time_limit(120s)
  play(() => {
    (days_later, tomorrow, in_words) =
      each((0, "2027-03-02", "Tuesday, March 2"), (305, "2028-01-01", "Saturday, January 1"))
    move_clock(day * days_later)
    office = signed_in("admin").open_tab("/")
    set_up(office, tomorrow)

    phone = join_as_ann()
    phone.click("Offer hours on {in_words}")
    phone.type("Until", "11 am")
    phone.click("Send offer")

    office.click("Plan")
    expect office.attribute(css(".shift:not(.confirmed)"), "aria-label") == "Grill, 8 am to 11 am"
    expect office.texts(css(".gap h3")) == ["11 am to noon"]
    expect office.texts(css(".gap li p")) == ["Ann could stay until noon"]
    office.click("Confirm and ask Ann: Grill, 11 am to noon")

    expect becomes_true(15s, () => phone.is_visible("Could you stay until noon on {in_words}?"))
    expect phone.has_text(css(".question"), "That would make it 4 hours.")
    phone.click("Yes, I can")

    office.click("Roster")
    expect office.texts(css("tbody tr")) == ["Ann {in_words} 8 am to noon Grill 4"]
    expect office.is_visible("1 shift, 4 hours")
  })
}

fn set_up(office: BrowserTab, date: Str) {
  office.click("Setup")
  office.click("Save details")
  office.click("Add Grill")
  office.click("Add a day")
  office.type("Date", date)
  office.type("Work starts", "8 am")
  office.type("Work ends", "noon")
  office.click("Add")
  office.type("How many", "1")
  office.click("Fill in these hours")
}

fn join_as_ann() -> BrowserTab {
  (phone, since) = (open_tab("/", browser: "private window"), checkpoint())
  phone.click("Create an account")
  phone.type("Email", "ann@example.com")
  phone.type("Name", "Ann")
  phone.type("Password", "another-password")
  phone.click("Join")
  phone.type("Code", mailed_code("ann", since))
  phone.click("Join")
  phone
}
