// The page. Each screen is a view with an address. To add one, write it in a file of its own and
// import that file here.
import calls { CallError }
import site
import widgets/dialog
import ../../src/answers
import ../../src/offers
import ../../src/payments
import ./layout { Layout, Welcome }
import ./account_screen
import ./artwork_screen
import ./collection_screen
import ./new_artwork_screen
import ./people_screen
import ./pledge_form
import ./reset_screens
import ./statement_screen
import ./sign_in { SignInForm }

// A slip in one of these can be costly, so no handler sends one until it's been confirmed.
claim before Server.answers.pledge(_, count) {
  count == 0
    or (pledge_form.confirm_pledge(_, count) returned true and dialog.confirm returned true)
}

claim before Server.answers.set_passed(_, has_passed) {
  not has_passed or dialog.confirm returned true
}

claim before Server.offers.close { dialog.confirm returned true }
claim before Server.payments.void { dialog.confirm returned true }
claim before Server.payments.restore { dialog.confirm returned true }
claim before Server.payments.declare_default { dialog.confirm returned true }
claim before Server.payments.pay_out { dialog.confirm returned true }

// The page's settings, which an ordinary app leaves as they are.
const config = site.Config {}

// This takes a screen's place if there's no such address, or if a query that the screen awaits is
// refused.
view ErrorPage(error: CallError) at else in Layout {
  // If a session has just ended, the layout is already offering a sign-in.
  if error.kind is :signed_out and not Server.session_ended {
    <Welcome><SignInForm/></Welcome>
  } else {
    <div class="dead-end">
      <h1>{error.message}</h1>
      <a href="/">"Go to the collection"</a>
    </div>
  }
}
