// What a host's link opens. A visitor can sign in or make an account without leaving it.
import locale
import router
import ../../src/invitations
import ./layout { Layout }
import ./plate_drawing { PlateDrawing }
import ./sign_in { SignInForm }

view InvitationScreen(code: Text) at "/join/{code}" in Layout {
  live invitation = await Server.invitations.open(code)

  <title>"You're invited to {@invitation.title}"</title>
  <main class="welcome">
    <div class="stack">
      <PlateDrawing courses={[:filled, :filled, :filled, :filled]}/>
      <p class="lead">"{@invitation.host_name} has invited you to"</p>
      <h1>{@invitation.title}</h1>
      <p class="lead">{locale.date(@invitation.date, :full)}</p>
    </div>
    if @invitation.is_over {
      <div class="card stack sign-in">
        <h2>"This potluck has already happened."</h2>
        <a href="/">"Go to your potlucks"</a>
      </div>
    } else if @invitation.is_signed_in {
      <form
        class="card sign-in"
        on.submit={
          id = await Server.invitations.accept(code)
          router.replace("/potlucks/{id}")
        }
      >
        <h2>"Pull up a chair"</h2>
        <p>
          "The other guests will see your name and what you avoid, so that they can cook for you."
        </p>
        <button class="primary">"Join the potluck"</button>
        <a href="/">"Not now"</a>
      </form>
    } else {
      <SignInForm/>
    }
  </main>
}
