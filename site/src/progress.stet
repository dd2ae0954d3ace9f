// How far the weaving has come, and the buttons with which its weaver records a day.
import calls { Edit }
import icons { Icon }
import ../../share/amounts { DaysWoven, days }
import ../../src/listing { Listing }
import ../../src/weaving

// How much of the sari to draw. One that hasn't been taken is drawn whole, as a design.
pub fn percent_woven(listing: Listing) -> Int {
  if listing.terms.status is not :weaving { return 100 }
  min(100, listing.days_woven * 100 / listing.terms.quote.costing.days())
}

pub view Progress(listing: Listing) {
  live woven = listing.days_woven
  live agreed = listing.terms.quote.costing.days()

  fn record(total: Int) {
    corrected = DaysWoven.of(total) else return
    _ = await Server.weaving.record_days(listing.terms.id, Edit.of(@woven, corrected))
  }

  <div class="woven">
    <p>
      "{@woven} of {days(@agreed)} woven"
      if @woven > @agreed {
        " " <span class="badge warning">"{@woven - @agreed} over"</span>
      }
    </p>
    if listing.actions.has(:work) {
      title = listing.terms.offer.title
      <button
        class="icon"
        aria-label="Take a day off {title}"
        disabled={@woven == 0}
        on.click={await record(@woven - 1)}
      >
        <Icon name={icons.minus}/>
      </button>
      <button aria-label="Add a day to {title}" on.click={await record(@woven + 1)}>
        <Icon name={icons.plus}/>
        "Add a day"
      </button>
    }
  </div>
}
