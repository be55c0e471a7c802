// The page. Each screen is a view with an address, in one of the files that's imported here.
import calls { CallError }
import site
import ./layout { Layout, Porch }
import ./account_screen
import ./calendar_screen
import ./compare_screen
import ./desk_screen
import ./entries_screen
import ./entry_screen
import ./paste_screen
import ./people_screen
import ./region_screens
import ./reset_screens
import ./review_screen
import ./sign_in { SignInForm }

const config = site.Config {}

// This takes a screen's place if there's no such address, or if a query that the screen awaits is
// refused.
view ErrorPage(error: CallError) at else in Layout {
  // If a session has just ended, the layout is already offering a sign-in.
  if error.kind is :signed_out and not Server.session_ended {
    <Porch>
      <SignInForm/>
      <p class="muted">"New here? Ask your desk lead for an invitation."</p>
    </Porch>
  } else {
    <div class="empty refused">
      <h1>{error.message}</h1>
      <a href="/">"Back to the desk"</a>
    </div>
  }
}
