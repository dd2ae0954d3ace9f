// How far the weaving has come, and the buttons with which its weaver records a day.
import icons { Icon }
import widgets/toasts
import ../../share/amounts { DayChange, days }
import ../../share/shown { Listing }
import ../../src/weaving

// How much of the sari to draw. One that hasn't been taken is drawn whole, as a design.
pub fn percent_woven(listing: Listing) -> Int {
  if listing.terms.status is not :weaving { return 100 }
  min(100, listing.days_woven * 100 / listing.terms.quote.costing.days())
}

pub view Progress(listing: Listing) {
  live woven = listing.days_woven
  live agreed = listing.terms.quote.costing.days()
  live is_saving = Server.weaving.add_days.pending_for(listing.terms.id) is not none

  <div class="woven">
    <p class.muted={@is_saving}>
      "{@woven} of {days(@agreed)} woven"
      if @woven > @agreed {
        " " <span class="badge warning">"{@woven - @agreed} over"</span>
      }
    </p>
    if listing.actions.has(:work) {
      title = listing.terms.offer.title
      <button
        class="icon"
        aria-label="Take a day off {title}"
        disabled={@woven == 0 and not @is_saving}
        data-allow-double-press=""
        on.click={record(listing.terms.id, title, -1)}
      >
        <Icon name={icons.minus}/>
      </button>
      <button
        aria-label="Add a day to {title}"
        data-allow-double-press=""
        on.click={record(listing.terms.id, title, 1)}
      >
        <Icon name={icons.plus}/>
        "Add a day"
      </button>
    }
  </div>
}

// A tab sends its mutations in order. If presses waited in a queue of this action's instead, "Mark
// as finished" could overtake them.
action record(id: Text, title: Text, count: DayChange) {
  overlap if running

  await Server.weaving.add_days(id, count) catch e {
    if e.kind is :uncertain {
      tell("on “{title}” may not have counted. Please check its days.")
    } else {
      tell("on “{title}” didn't count. {e.message}")
    }
  }
}

// How many presses have had each problem, since the weaver last dismissed its message.
var failed_presses = Map<Text, Int>()

// The page's own error would go at the next press, so someone who kept tapping would never read it.
action tell(problem: Text) {
  restart if running for problem

  @failed_presses.get_or_insert(problem, 0) += 1
  presses = @failed_presses[problem].with_noun("press", "presses")
  _ = await toasts.show_with_button("{presses} {problem}", "OK", kind: :error, duration: 0s)
  _ = @failed_presses.swap_remove(problem)
}
