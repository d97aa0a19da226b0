// Each screen names its own address. The rules are in rules/, and what's saved is in state.stet.
import ./parts/cancel_dialog { ask_when_canceled }
import ./parts/layout { Layout }
import ./rules/log { Log }
import ./screens/overview
import ./screens/person
import ./screens/purchases
import ./screens/renewals
import ./screens/settings
import ./screens/week

// Marking a subscription as canceled hides its deadline, so no screen does that without asking. The
// date is the one that came with the yes for that subscription.
claim before Log.cancel_purchase(_, canceled, day) {
  ask_when_canceled(canceled) returned some(day)
}

view NotFound() at else in Layout {
  <title>"Not found"</title>
  <div class="empty"><h1>"There's no such page"</h1><a href="/">"Go to the overview"</a></div>
}
