// A potluck's heading, and the tabs that lead to its screens.
import router
import widgets/tabs
import ../../src/potlucks
import ./layout { Shell }
import ./occasion { DateTile, OccasionFacts }

table Tab | label: Str {
  plates  | "Plates"
  menu    | "Menu"
  guests  | "Guests"
  cards   | "Cards"
  hosting | "Hosting"
}

pub view PotluckLayout(id: Text, children: view()) at "/potlucks/{id}" in Shell {
  live potluck = await Server.potlucks.one(id)
  live offered = Tab.all.filter(it => it != :hosting or @potluck.is_host)
  live current = Tab.from_name(router.segments().get(2) else "") else Tab.plates

  fn open(chosen: Tab) {
    if chosen is :plates {
      router.push("/potlucks/{id}")
    } else {
      router.push("/potlucks/{id}/{chosen.name}")
    }
  }

  <title>{@potluck.occasion.title}</title>
  <div class="heading screen-only">
    <DateTile date={@potluck.occasion.date}/>
    <div class="stack tight">
      <h1>{@potluck.occasion.title}</h1>
      <OccasionFacts occasion={@potluck.occasion} host_name={@potluck.host_name}/>
      if not @potluck.occasion.note.is_blank() { <p class="note">{@potluck.occasion.note}</p> }
    </div>
  </div>
  <tabs.Tabs
    id="potluck"
    class="screen-only"
    aria-label="Potluck"
    items={@offered}
    selected={@current}
    on.select={open(value)}
  >
    view label(item) { {item.label} }
  </tabs.Tabs>
  <tabs.Panel id="potluck" class="stack roomy">children()</tabs.Panel>
}
