// A potluck's first screen.
import ../../src/potlucks
import ./potluck_layout { PotluckLayout }

view PlatesScreen(id: Text) at "/potlucks/{id}" in PotluckLayout {
  live potluck = await Server.potlucks.one(id)

  <h2>{@potluck.guest_count.with_noun("guest", "guests")}</h2>
}
