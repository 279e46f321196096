// Long runs of whatever can happen to a link. After each step, a stranger tries every link that the
// potluck has ever had.
import calls { Edit }
import random
import time
import server/scenarios { wait }
import ./guests
import ./helpers/accounts { joined }
import ./helpers/steps { id_of, occasion }
import ./invitations
import ./main { play }
import ./potlucks

with scenarios

type Step = half_day_passes | day_passes | move | change_place | replace_link | remove_guest

test "a link admits people until it ends, and never again" {
  set_time_limit(2m)
  seed = each(0..8)
  play(() => {
    (ann, stranger) = (joined("Ann"), joined("Bo"))
    var saved = occasion(date: "2027-03-01"), rng = random.new(seed)
    id = ann.send(Server.potlucks.create(saved, ["Main"]))
    var open_link: Text? = ann.send(Server.invitations.code(id)), ended = Set<Text>()
    for number in 0..30 {
      // The date in the last time zone.
      today = time.date(Clock.now() - 12h)
      was = copy saved
      var is_renewed = false
      match Step.all[rng.below(Step.all.size)] {
        :half_day_passes => wait(12h)
        :day_passes => wait(24h)
        :move => {
          saved.date = today.plus_days(rng.below(2)) else panic("it's in range")
          _ = ann.send(Server.potlucks.update(id, Edit.of(was, saved)))
          is_renewed = was.date < today
        }
        :change_place => {
          saved.place = if number % 2 == 0 { "The park" } else { "The beach" }
          _ = ann.send(Server.potlucks.update(id, Edit.of(was, saved)))
        }
        :replace_link => {
          ann.send(Server.invitations.replace_code(id))
          is_renewed = true
        }
        :remove_guest => if open_link is some(link) {
          _ = stranger.send(Server.invitations.accept(link))
          ann.send(Server.guests.remove(id, id_of(stranger, id)))
          is_renewed = true
        }
      }

      is_over = saved.date < time.date(Clock.now() - 12h)
      if is_renewed or is_over {
        if open_link.take() is some(link) { ended.add(link) }
        shown = ann.send(Server.invitations.code(id))
        if is_over { ended.add(shown) } else { open_link = shown }
      }

      for link in ended {
        expect stranger.send(Server.invitations.accept(link)) fails e
          and e.kind is :not_found | :invalid
      }

      if open_link is some(link) {
        expect stranger.send(Server.invitations.accept(link)) == id
        stranger.send(Server.guests.leave(id))
      }
    }
  })
}
