// The form in which an organizer chooses someone's shift by hand.
import calls { CallError }
import test_tabs { BrowserTab, css }
import server/scenarios { TestClient, checkpoint, wait }
import ../share/hours { Span }
import ../share/terms { any_hours, shift }
import ./account { joined }
import ./club { TestBooth, change_offer, first_offer, hour_by_hour, news_since, offer, open_booth }
import ./main { play }
import ./shifts

with scenarios

// Both jobs need one all day. Bo has offered any three hours, and an organizer has pressed his
// name.
fn open_bos_form() -> (TestBooth, TestClient, BrowserTab) {
  (booth, bo) = (open_booth(), joined("Bo"))
  booth.need(booth.grill, 8, 14, 1)
  booth.need(booth.till, 8, 14, 1)
  offer(bo, any_hours(3, 8, 14))
  tab = booth.organizer.open_tab("/plan")
  tab.click("Bo")
  (booth, bo, tab)
}

fn boxes(tab: BrowserTab) -> List<Text> { ["Job", "From", "Until"].map(it => tab.value(it)) }

test "someone else's offer doesn't change the job or the hours that are confirmed" with test_tabs {
  play(() => {
    (booth, bo, tab) = open_bos_form()
    var chosen = copy booth.proposals()[0].shift
    expect chosen.job_id == booth.till
    if each(true, false) {
      tab.type("From", "11 am")
      tab.type("Until", "1 pm")
      chosen = shift(booth.till, 11, 13)
    }

    left = boxes(tab)
    offer(joined("Cy"), any_hours(6, 8, 14, [booth.grill]))
    wait(5s)
    expect tab.is_visible("Cy") and boxes(tab) == left
    tab.click("Confirm this shift")
    expect first_offer(bo).shifts == [chosen]
  })
}

test "a choice that's no longer possible is refused, and isn't swapped for another" with test_tabs {
  play(() => {
    ((booth, bo, tab), cy) = (open_bos_form(), joined("Cy"))
    tab.type("From", "11 am")
    tab.type("Until", "1 pm")
    (left, since) = (boxes(tab), checkpoint())
    offer(cy, any_hours(6, 8, 14, [booth.grill]))
    is_ruled_out = each(false, true)
    if is_ruled_out {
      change_offer(bo, any_hours(3, 8, 14, [booth.till]))
    } else {
      booth.assign(cy, shift(booth.till, 8, 14))
    }

    wait(5s)
    tab.click("Confirm this shift")
    if is_ruled_out {
      expect tab.has_text(css("dialog"), "Bo has changed their offer.")
      tab.click("Confirm this shift")
      expect tab.has_text(css("dialog"), "That goes beyond what Bo offered.")
    } else {
      expect tab.has_text(css("dialog"), "Till doesn't need anyone else for all of 11 am to 1 pm.")
    }

    wait(30s)
    expect boxes(tab) == left and first_offer(bo).shifts.is_empty()
    expect not news_since(since).any(it => it.0 == "Bo")
  })
}

test "after a confirm the boxes go on to the next proposal, which a double click doesn't confirm"
    with test_tabs {
  play(() => {
    (booth, bo) = (open_booth(), joined("Bo"))
    booth.need(booth.grill, 8, 10, 1)
    booth.need(booth.till, 10, 11, 1)
    offer(bo, any_hours(3, 8, 14))
    tab = booth.organizer.open_tab("/plan")
    tab.click("Bo")
    tab.type("Until", "9 am")
    tab.type("Until", "10 am")
    expect boxes(tab) == [booth.grill, "8", "10"]
    tab.double_click("Confirm this shift")
    expect first_offer(bo).shifts == [shift(booth.grill, 8, 10)]
    expect boxes(tab) == [booth.till, "10", "11"]

    // The form goes once he has all his hours, and starts afresh when he has some to spare.
    tab.click("Confirm this shift")
    expect not tab.is_visible("Confirm this shift")
    tab.click("Cancel shift, 8 am to 10 am")
    expect boxes(tab) == [booth.grill, "8", "10"]
  })
}

test "the boxes keep a job that's removed, and hours that are no longer offered" with test_tabs {
  play(() => {
    (booth, bo, tab) = open_bos_form()
    tab.type("From", "8 am")
    tab.type("Until", "2 pm")
    booth.remove_job(booth.till)
    change_offer(bo, any_hours(2, 10, 12, [booth.grill]))
    wait(5s)
    expect boxes(tab) == [booth.till, "8", "14"]
  })
}

// ## Whatever happens while it's open

type Meanwhile =
  | cy_offers
  | cy_is_confirmed
  | bo_changes_his_offer
  | bo_is_confirmed
  | bo_is_canceled
  | need_changes
  | day_changes
  | till_goes_or_returns

type Move = nothing | choose_job | choose_from | choose_until | press
type Offset = Int where 0 <= it <= 5

// Someone else does something, and then the organizer makes a move.
data Turn {
  meanwhile: Meanwhile,
  start: Offset,
  more: Offset,
  is_grill: Bool,
  move: Move,
  pick: u8,
}

test "the boxes only change by hand or after a confirm, and a press confirms just what they say" (
  turns: [Turn; 8],
) with test_tabs {
  set_time_limit(120s)
  play(() => {
    ((booth, bo, tab), cy) = (open_bos_form(), joined("Cy"))
    offer(cy, any_hours(1, 8, 9))
    var left: List<Text>? = boxes(tab)
    for turn in turns {
      _ = happen(turn, booth, bo, cy) catch e { expect e.kind is :invalid | :not_found }
      wait(5s)

      // The form is away while Bo has no hours left, and doesn't open with no job to choose.
      bos = first_offer(bo)
      is_open = hour_by_hour(bos.shifts).size < bos.terms.most_hours
        and (left is not none or booth.all_jobs().any(job => not bos.terms.ruled_out.has(job.id)))
      expect tab.is_visible("Confirm this shift") == is_open
      if not is_open { continue }
      shown = boxes(tab)
      expect left is none or left == shown
      match turn.move {
        :nothing => {}
        :choose_job => choose(tab, "Job", 1, turn.pick)
        :choose_from => choose(tab, "From", 2, turn.pick)
        :choose_until => choose(tab, "Until", 3, turn.pick)
        :press => {
          had = hour_by_hour(first_offer(bo).shifts).sorted()
          tab.click("Confirm this shift")
          has = hour_by_hour(first_offer(bo).shifts).sorted()
          if has == had {
            expect tab.count(css("dialog .form-error, dialog .field-error")) > 0
            expect boxes(tab) == shown
          } else {
            chosen = shift(shown[0], shown[1].to_int() else never, shown[2].to_int() else never)
            expect has == (had + hour_by_hour([chosen])).sorted()
          }
        }
      }

      left = if tab.is_visible("Confirm this shift") { boxes(tab) } else { none }
    }
  })
}

fn happen(turn: Turn, booth: TestBooth, bo: TestClient, cy: TestClient) fails CallError {
  span = Span { from: 8 + turn.start, to: min(14, 9 + turn.start + turn.more) }
  job_id = if turn.is_grill { booth.grill } else { booth.till }
  terms = any_hours(1 + turn.more, span.from, span.to, [job_id])
  match turn.meanwhile {
    :cy_offers => change_offer(cy, terms)
    :cy_is_confirmed =>
      booth.confirm(booth.proposals().filter(it => it.offer_id == first_offer(cy).id))
    :bo_changes_his_offer => change_offer(bo, terms)
    :bo_is_confirmed =>
      booth.confirm(booth.proposals().filter(it => it.offer_id == first_offer(bo).id))
    :bo_is_canceled => for it in first_offer(bo).shifts {
      booth.organizer.send(Server.shifts.cancel(first_offer(bo).id, it))
    }
    :need_changes => booth.need(job_id, span.from, span.to, turn.more % 2)
    :day_changes => booth.change_hours(span.from, span.to)
    :till_goes_or_returns => if booth.all_jobs().size == 2 {
      booth.remove_job(booth.till)
    } else {
      _ = booth.add_job("Till")
    }
  }
}

fn choose(tab: BrowserTab, label: Str, position: Int, pick: Int) {
  options = tab.texts(css("dialog form label:nth-of-type({position}) option"))
  if not options.is_empty() { tab.type(label, options[pick % options.size]) }
}
