// Goes with a count of whom a dish feeds, which includes guests whom it may not suit.
import locale

pub view UncheckedNote(guests: List<Text>) {
  if not guests.is_empty() {
    <small class="doubt">
      "We couldn't check it for {locale.list(guests)}, since we don't understand all that they avoid."
    </small>
  }
}
