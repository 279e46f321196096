import server/scenarios
import ./helpers/accounts { joined }
import ./helpers/steps { avoid }
import ./main { play }

with scenarios

test "a list that doesn't fit is refused, and not cut short" {
  play(() => {
    ann = joined("Ann")
    expect avoid(ann, ["eggs", each(" ", "x".repeat(61))]) fails e
      and e.message.contains("60 characters")
    expect avoid(ann, List.filled_by(41, n => "food {n}")) fails e
      and e.message == "You can list up to 40 ingredients."
    expect ann.send(Server.diets.mine()) is none
  })
}
