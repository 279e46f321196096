// The page. Each screen is a view with an address, in one of the files that's imported here.
import calls { CallError }
import site
import ./account_screen
import ./cards_screen
import ./choices_screen
import ./diet_screen
import ./dish_screens
import ./guests_screen
import ./home_screen
import ./hosting_screen
import ./invitation_screen
import ./layout { Layout }
import ./menu_screen
import ./new_potluck_screen
import ./plate_drawing { PlateDrawing }
import ./plates_screen
import ./reset_screens
import ./sign_in { SignInForm }

// A draft of what someone avoids is private, and the next person at the device shouldn't find it.
const config = site.Config { erase_unsent_at_sign_out: true }

// This takes a screen's place if there's no such address, or if a query that the screen awaits is
// refused.
view ErrorPage(error: CallError) at else in Layout {
  // If a session has just ended, the layout is already offering a sign-in.
  if error.kind is :signed_out and not Server.session_ended {
    <Welcome/>
  } else {
    <div class="empty">
      <h1>{error.message}</h1>
      <a href="/">"Go to your potlucks"</a>
    </div>
  }
}

view Welcome() {
  <main class="welcome">
    <div class="stack">
      <PlateDrawing courses={[:filled, :filled, :filled, :filled]}/>
      <h1>"A Plate for Everyone"</h1>
      <p class="lead">
        "Plan a potluck where every guest gets a whole meal. See who has nothing to eat, and which small change would feed them."
      </p>
    </div>
    <SignInForm/>
  </main>
}
