// The page. Each screen is a view with an address. To add one, write it in a file of its own and
// import that file here.
import calls { CallError }
import router
import site
import widgets/dialog
import ../../share/quote
import ../../src/account
import ../../src/price_list
import ../../src/weaving
import ./layout { Layout, Shell }
import ./account_screen
import ./board_screen
import ./commission_screen
import ./design_screens
import ./designer
import ./ledger_screen
import ./loom_screen
import ./orders_screen
import ./pay
import ./people_screen
import ./price_list_screen
import ./reset_screens
import ./welcome { Welcome }

// Taking a commission can't be undone, so no screen does it without asking.
claim before Server.weaving.take_on(_) { dialog.confirm returned true }

// A quote's own daily pay ignores the days woven. Only these may show it, for a design that hasn't
// been taken or labeled as agreed.
claim never uses quote.Quote.daily_pay except [
  designer.Outcome,
  designer.RunningFigure,
  pay.Advice,
  pay.Sums,
]

// A device may be shared, so an unposted design doesn't stay on it after its buyer signs out.
const config = site.Config { erase_unsent_at_sign_out: true }

// Sends each person to the screen that they most likely came for.
view Home() at "/" in Shell {
  live me = await Server.account.me()
  live list = await Server.price_list.get()

  task move_on {
    if @me.abilities.has(:manage) and @list.rates is none {
      router.replace("/prices")
    } else if @me.abilities.has(:see_board) {
      router.replace("/board")
    } else {
      router.replace("/design")
    }
  }
}

// This takes a screen's place if there's no such address, or if a query that the screen awaits is
// refused.
view ErrorPage(error: CallError) at else in Layout {
  // If a session has just ended, the layout is already offering a sign-in.
  if error.kind is :signed_out and not Server.session_ended {
    <Welcome/>
  } else {
    <div class="dead-end">
      <h1>{error.message}</h1>
      <a class="button primary" href="/">"Back to Days at the Loom"</a>
    </div>
  }
}
