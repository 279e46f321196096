// The potlucks that someone is going to, and those that they've been to.
import icons { Icon }
import locale
import time
import ../../src/diets
import ../../src/potlucks { Summary }
import ./diet_screen { DietPrompt }
import ./layout { Shell }
import ./occasion { DateTile, OccasionFacts }

view HomeScreen() at "/" in Shell {
  live mine = await Server.potlucks.mine()
  live avoided = await Server.diets.mine()
  var today = locale.local_date(Clock.now()) else time.date(Clock.now())
  live upcoming = @mine.filter(potluck => potluck.occasion.date >= @today)
  live past = @mine.filter(potluck => potluck.occasion.date < @today).reversed()

  <header>
    <h1>"Your potlucks"</h1>
    <a class="button primary" href="/new"><Icon name={icons.plus}/>"Host a potluck"</a>
  </header>
  if @avoided is none { <DietPrompt href="/avoid"/> }
  if @upcoming.is_empty() {
    <div class="empty">
      <Icon name={icons.cooking_pot}/>
      <h2>"No potlucks coming up"</h2>
      <p>"Host one yourself, or open the link that a host has sent you."</p>
    </div>
  } else {
    <div class="tiles upcoming">
      for potluck in @upcoming { <PotluckCard potluck={potluck}/> }
    </div>
  }
  if not @past.is_empty() {
    <h2>"Past"</h2>
    <div class="tiles past">
      for potluck in @past { <PotluckCard potluck={potluck}/> }
    </div>
  }
}

view PotluckCard(potluck: Summary) {
  <article class="card potluck">
    <DateTile date={potluck.occasion.date}/>
    <div class="stack">
      <h3><a href="/potlucks/{potluck.id}">{potluck.occasion.title}</a></h3>
      <OccasionFacts occasion={potluck.occasion} host_name={potluck.host_name}/>
      <p>
        "{potluck.guest_count.with_noun("guest", "guests")}. "
        if potluck.bringing.is_empty() {
          "No dish from you."
        } else {
          "From you: {locale.list(potluck.bringing)}."
        }
      </p>
      if potluck.has_unfinished_dish {
        <small class="warning">"You have an ingredient list to finish."</small>
      }
    </div>
  </article>
}
