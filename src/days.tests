// A weaver presses "Add a day" and its opposite. Each day of the temple sari earns ₹700.
import test_server { NetworkMode }
import test_tabs { BrowserTab, css }
import server/scenarios { TestClient, wait }
import ../share/amounts { DaysWoven }
import ./helpers {
  cancel_as_shown, joined, posted, record_days, signed_in, stocked, take_as_shown, taken_sari,
  weaver,
}
import ./main { play }
import ./orders

with scenarios, test_tabs

const add = "Add a day to Temple sari"
const take_off = "Take a day off Temple sari"

// The two screens that have the buttons.
type Screen = sari | loom

// A new server's only sari, and its weaver.
data Work { wasim: TestClient, id: Text }

fn Work.new(days_woven: DaysWoven) -> Work {
  (_, wasim) = (stocked(), weaver("wasim"))
  Work { id: taken_sari(joined("bina"), wasim, days_woven: days_woven), wasim }
}

fn Work.open(self, screen: Screen) -> BrowserTab {
  @wasim.open_tab(if screen is :loom { "/loom" } else { "/commissions/{@id}" })
}

fn Work.days(self) -> Int { @wasim.send(Server.orders.one(@id)).days_woven }

fn messages(tab: BrowserTab) -> List<Text> { tab.texts(css("#notices > *, .toast")) }

type Trouble = quick_replies | slow_replies | one_lost_reply

fn press_quickly(tab: BrowserTab, button: Str, times: Int, trouble: Trouble, is_touch: Bool) {
  if trouble is :one_lost_reply { tab.set_network(:lost_reply(1)) }
  for _ in 0..times {
    if trouble is :slow_replies { tab.set_network(:late_reply(2s), optional: true) }
    if is_touch { tab.tap(button) } else { tab.click(button) }
    wait(333ms)
  }

  // The presses that are still waiting their turn get slow replies too.
  for _ in 0..2 * times {
    if trouble is :slow_replies { tab.set_network(:late_reply(2s), optional: true) }
    wait(1s)
  }
}

test "six quick presses add six days, and two more take two off" {
  set_time_limit(3m)
  (screen, is_touch) = (each(Screen.sari, Screen.loom), each(true, false))
  trouble = Trouble.all[each(0..Trouble.all.size)]
  play(() => {
    work = Work(days_woven: 0)
    tab = work.open(screen)
    press_quickly(tab, add, 6, trouble, is_touch)
    expect tab.is_visible("6 of 15 days woven")
    expect work.wasim.send(Server.orders.one(work.id)).weaver_side?.balance.due == 14_550
    press_quickly(tab, take_off, 2, trouble, is_touch)
    expect tab.is_visible("4 of 15 days woven") and messages(tab) == []
  })
}

test "both halves of a double click count" {
  play(() => {
    tab = Work(days_woven: 0).open(each(Screen.sari, Screen.loom))
    for _ in 0..2 { tab.double_click(add) }
    tab.double_click(take_off)
    expect tab.is_visible("2 of 15 days woven")
  })
}

test "at one day, three quick presses to take one off leave none" {
  (screen, is_slow) = (each(Screen.sari, Screen.loom), each(true, false))
  play(() => {
    work = Work(days_woven: 1)
    tab = work.open(screen)
    address = tab.address()
    if is_slow { tab.set_network(:late_reply(2s)) }
    tab.hover(take_off)
    for _ in 0..3 {
      tab.pointer_down()
      tab.pointer_up()
      wait(333ms)
    }

    wait(15s)
    expect work.days() == 0 and tab.is_visible("0 of 15 days woven") and tab.address() == address
  })
}

type Fault = lost_request | lost_reply | late_request | late_reply | repeat

table mode_of(fault: Fault) -> NetworkMode {
  :lost_request => :lost_request(1)
  :lost_reply   => :lost_reply(1)
  :late_request => :late_request(5s)
  :late_reply   => :late_reply(5s)
  :repeat       => :repeat(5s)
}

type Step =
  | press(is_added: Bool, is_double: Bool)
  | fault(Fault)
  | go_offline
  | go_online
  | long_pause

type Steps = List<Step> where it.size <= 10

// The count starts high enough that every day which is taken off is there to take.
fn counts_or_tells(screen: Screen, steps: [Step]) {
  play(() => {
    work = Work(days_woven: 20)
    tab = work.open(screen)
    var pressed = 20
    for step in steps {
      match step {
        :press(is_added, is_double) => {
          button = if is_added { add } else { take_off }
          if is_double { tab.double_click(button) } else { tab.click(button) }
          pressed += (if is_added { 1 } else { -1 }) * (if is_double { 2 } else { 1 })
        }
        :fault(fault) => tab.set_network(mode_of(fault), optional: true)
        :go_offline => tab.set_network(:offline, optional: true)
        :go_online => tab.set_network(:ok)
        :long_pause => wait(35s)
      }

      wait(333ms)
    }

    tab.set_network(:ok)
    wait(2m)
    expect tab.has_text(css(".woven p"), "{work.days()} of 15 days")
    if steps.has(:go_offline) and steps.has(:long_pause) {
      expect work.days() == pressed or not messages(tab).is_empty()
    } else {
      expect work.days() == pressed
    }
  })
}

test "every press counts once, unless there's an outage and the weaver is told" (
  screen: Screen,
  steps: Steps,
) {
  set_time_limit(3m)
  counts_or_tells(screen, steps)
}

test "a later press that's saved doesn't hide one that wasn't" {
  once = Step.press(is_added: true, is_double: false)
  counts_or_tells(each(Screen.sari, Screen.loom), [
    :go_offline,
    once,
    :long_pause,
    :go_online,
    once,
  ])
}

// Someone who taps quickly doesn't aim again, so a button that moves loses their next taps.
test "the buttons stay under a weaver's finger, whatever the count becomes" {
  set_time_limit(3m)
  (screen, width) = (each(Screen.sari, Screen.loom), each(360, 1280))
  play(() => {
    tab = Work(days_woven: 0).open(screen)
    tab.resize(width, 1000)
    first = tab.bounding_boxes(css(".woven button"))
    for _ in 0..17 {
      tab.click(add)
      for i, box in tab.bounding_boxes(css(".woven button")) {
        expect box.x == first[i].x and (box.y - first[i].y).abs() < box.height / 4.0
      }
    }
  })
}

test "a device that still shows no days adds one to the five that another has recorded" {
  play(() => {
    work = Work(days_woven: 0)
    tab = work.open(:sari)
    record_days(work.wasim, work.id, 5)
    expect tab.is_visible("0 of 15 days woven")
    tab.click(add)
    expect work.days() == 6 and tab.is_visible("6 of 15 days woven")
  })
}

test "a press that takes a day off counts while the only day is still being saved" {
  play(() => {
    work = Work(days_woven: 0)
    tab = work.open(:sari)
    tab.set_network(:late_reply(1500ms))
    tab.click(add)
    expect tab.is_visible("0 of 15 days woven") and tab.is_enabled(take_off)
    tab.click(take_off)
    wait(15s)
    expect work.days() == 0 and messages(tab) == []
  })
}

test "a weaver is told how many presses an outage lost, on any screen, until they dismiss that" {
  play(() => {
    work = Work(days_woven: 0)
    tab = work.open(each(Screen.sari, Screen.loom))
    for (times, presses) in [(3, "3 presses"), (1, "1 press")] {
      tab.set_network(:offline)
      press_quickly(tab, add, times, :quick_replies, false)
      wait(30s)
      tab.set_network(:ok)
      tab.click(add)
      tab.click("Price list")
      wait(5m)
      expect messages(tab) == [
        "{presses} on “Temple sari” didn't count. The server can't be reached. Please try again. OK ×",
      ]
      tab.click("OK")
      tab.back()
    }

    expect work.days() == 2 and messages(tab) == []
  })
}

test "a weaver isn't told that a press didn't count, if it may have" {
  play(() => {
    work = Work(days_woven: 0)
    tab = work.open(:sari)
    tab.set_network(:lost_reply(test_server.every_time))
    tab.click(add)
    wait(1m)
    tab.set_network(:ok)
    wait(15s)
    expect work.days() == 1
      and tab.has_text(css(".toast"), "1 press on “Temple sari” may not have counted.")

    // The page takes the next press for another try, and says so.
    tab.click(add)
    wait(15s)
    expect work.days() == 1 and tab.has_text(css("#notices"), "it's been saved only once")
  })
}

test "presses that are on their way count, even if the weaver finishes or leaves straight after" {
  presses = each("Mark as finished, It's finished", "Price list", "Your account, Sign out")
  play(() => {
    work = Work(days_woven: 0)
    tab = work.open(:sari)
    tab.set_network(:late_reply(1500ms))
    for _ in 0..6 { tab.click(add) }
    for label in presses.split_text(", ") { tab.click(label) }
    wait(15s)
    expect signed_in("wasim").send(Server.orders.one(work.id)).days_woven == 6
  })
}

test "a weaver who reloads before their presses have been sent is told" {
  play(() => {
    work = Work(days_woven: 0)
    tab = work.open(:sari)
    tab.set_network(:late_reply(1500ms))
    for _ in 0..3 { tab.click(add) }
    tab.reload()
    wait(15s)
    expect work.days() == 1 and tab.has_text(css("#notices"), "saved before you left")
  })
}

test "forty quick presses all count, though their slow replies take over a minute" {
  play(() => {
    tab = Work(days_woven: 0).open(:sari)
    press_quickly(tab, add, 40, :slow_replies, false)
    expect tab.is_visible("40 of 15 days woven 25 over") and messages(tab) == []
  })
}

test "a weaver is told of presses that come just after their sari is canceled" {
  play(() => {
    work = Work(days_woven: 0)
    tab = work.open(each(Screen.sari, Screen.loom))
    cancel_as_shown(signed_in("admin"), work.id)
    tab.click(add)
    wait(1m)
    expect tab.has_text(
      css(".toast"),
      "1 press on “Temple sari” didn't count. This commission has been canceled.",
    )
  })
}

test "the message about a lost press fits on a phone, whatever the sari is called" {
  play(() => {
    (_, wasim, title) = (stocked(), weaver("wasim"), "W".repeat(80))
    take_as_shown(wasim, posted(joined("bina"), 21_000, title))
    tab = wasim.open_tab("/loom")
    tab.resize(390, 800)
    tab.set_network(:offline)
    tab.click("Add a day to {title}")
    wait(35s)
    expect tab.is_visible("OK") and not tab.overflows_horizontally(css("html, .toast"))
  })
}
