// A potluck's first screen, which has everyone's plate.
import icons { Icon }
import ../../src/plates { Plate }
import ../../src/potlucks
import ../../src/suggestions
import ./diet_screen { DietPrompt }
import ./plate_drawing { PlateDrawing }
import ./potluck_layout { PotluckLayout }
import ./suggestion_list { SuggestionList }
import ./verdict { PlateVerdict, PotluckVerdict }

view PlatesScreen(id: Text) at "/potlucks/{id}" in PotluckLayout {
  live potluck = await Server.potlucks.one(id)
  live everyone = await Server.plates.all(id)
  live ranked = await Server.suggestions.ranked(id)

  if @everyone.any(plate => plate.is_mine and plate.avoids is none) {
    <DietPrompt href="/avoid?potluck={id}"/>
  }
  <PotluckVerdict potluck={@potluck} everyone={@everyone}/>
  <div class="columns top roomy overview">
    <div class="stack wide">
      <div class="row">
        <h2>"Around the table"</h2>
        <a class="button primary end" href="/potlucks/{id}/menu">
          <Icon name={icons.cooking_pot}/>"Bring a dish"
        </a>
      </div>
      <div class="settings">
        for plate in @everyone { <PlaceSetting potluck_id={id} plate={plate}/> }
      </div>
    </div>
    if not @ranked.is_empty() { <SuggestionList potluck_id={id} ranked={@ranked}/> }
  </div>
}

view PlaceSetting(potluck_id: Str, plate: Plate) {
  <a class="setting" href="/potlucks/{potluck_id}/plates/{plate.guest_id}">
    <PlateDrawing courses={plate.courses.map(it => it.standing)}/>
    <b>
      {plate.name} if plate.is_mine { " (you)" }
    </b>
    <PlateVerdict plate={plate}/>
  </a>
}
