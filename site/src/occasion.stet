// How a potluck's date and place are shown.
import icons { Icon }
import locale
import time
import ../../src/form_types { Occasion }

// A leaf from a calendar. The date is always written out beside it, so screen readers skip this.
pub view DateTile(date: time.Date) {
  <div class="date-tile" aria-hidden="true">
    <small>{locale.date(date, :short_month)}</small>
    <b>"{date.day}"</b>
  </div>
}

pub view OccasionFacts(occasion: Occasion, host_name: Str) {
  <ul class="facts">
    <li><Icon name={icons.calendar}/>{locale.date(occasion.date, :full)}</li>
    if occasion.starts is some(starts) {
      <li><Icon name={icons.clock}/>{locale.time(starts)}</li>
    }
    if not occasion.place.is_blank() {
      <li><Icon name={icons.map_pin}/>{occasion.place}</li>
    }
    <li><Icon name={icons.user}/>"Hosted by {host_name}"</li>
  </ul>
}
