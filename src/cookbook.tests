// The pantry lists where each ingredient is found, which makes it hard to see what a food lacks.
// This goes food by food, and is written from recipes, so don't derive it from the pantry.
import ../share/pantry
import ./helpers/matching { rules_out }
import ./reading { knows_ingredient }

// Each prepared food, with what it often has.
const cookbook = pantry.sentences("""
  aioli: eggs, garlic, olives, lemon.
  almond butter: almonds.
  almond milk: almonds.
  amaretto: alcohol, almonds, apricots, sugar.
  baba ghanoush: eggplant, sesame, garlic, lemon, olives.
  bacon: pork.
  bagels: wheat, barley, sesame, yeast.
  baguette: wheat, yeast.
  baking powder: corn.
  batter: wheat, eggs, milk.
  beer: alcohol, barley, wheat, yeast.
  béchamel: butter, wheat, nutmeg.
  bread: wheat, yeast.
  breadcrumbs: wheat.
  brioche: wheat, butter, eggs, sugar.
  buns: wheat, butter, eggs, sesame.
  burgers: beef, wheat, eggs, onions.
  caesar dressing: anchovies, eggs, parmesan, garlic, lemon, mustard, barley.
  cake: wheat, eggs, butter, sugar.
  caramel: sugar, butter, cream.
  cashew cream: cashews.
  cashew milk: cashews.
  chili oil: chili, garlic, sesame.
  chili powder: chili, cumin, garlic, oregano.
  chocolate: cocoa, milk, soy, sugar.
  chorizo: pork, garlic, paprika.
  ciabatta: wheat, olives.
  coconut yogurt: coconut.
  coleslaw: cabbage, carrots, onions, eggs, buttermilk.
  cookies: wheat, butter, eggs, sugar.
  corn flakes: corn, barley, sugar.
  corn tortillas: corn.
  crackers: wheat.
  croutons: wheat, garlic.
  curry paste: chili, garlic, shallots, shrimp, ginger, cumin.
  curry powder: turmeric, cumin, coriander, mustard, chili, ginger.
  custard: eggs, cream, sugar, vanilla, corn.
  dashi: fish, mushrooms.
  dijon: mustard, wine, vinegar.
  dough: wheat, yeast.
  dumplings: wheat, eggs, pork, soy, sesame, scallions, garlic.
  eggnog: eggs, milk, cream, sugar, nutmeg, rum.
  falafel: chickpeas, garlic, onions, wheat, sesame, cilantro, parsley, cumin.
  fettuccine: wheat, eggs.
  focaccia: wheat, olives, rosemary.
  frangipane: almonds, butter, eggs, wheat, sugar.
  fresh pasta: wheat, eggs.
  fried chicken: chicken, wheat, buttermilk, eggs.
  fried fish: fish, wheat, eggs, milk.
  fried onions: onions, wheat.
  fried rice: rice, eggs, soy, wheat, sesame, scallions, garlic, peas.
  fries: potatoes.
  frosting: butter, sugar, eggs.
  ganache: cocoa, cream.
  gnocchi: potatoes, wheat, eggs.
  gochujang: chili, soy, rice, barley, garlic.
  granola: oats, almonds, peanuts, honey, coconut.
  gravy: meat, wheat, butter, onions, celery.
  guacamole: avocado, lime, onions, cilantro, tomatoes, chili, garlic.
  halva: sesame, pistachios, sugar, honey.
  ham: pork.
  harissa: chili, garlic, cumin, coriander, olives, bell peppers.
  hoisin: soy, wheat, sesame, garlic, chili, sugar.
  hollandaise: eggs, butter, lemon.
  hot cocoa: cocoa, milk, sugar.
  hot dogs: pork, beef, garlic, paprika.
  hot sauce: chili, vinegar, garlic.
  hummus: chickpeas, sesame, garlic, lemon, olives, cumin.
  ice cream: cream, eggs, sugar.
  jello: gelatin, sugar.
  ketchup: tomatoes, sugar, vinegar, onions.
  kimchi: cabbage, radishes, chili, garlic, scallions, ginger, fish, shrimp.
  lasagna: wheat, eggs, cheese, beef, tomatoes, onions, garlic.
  lasagna sheets: wheat, eggs.
  lemon curd: lemon, eggs, butter, sugar.
  liqueur: alcohol, sugar.
  margarine: milk, soy.
  marinara: tomatoes, garlic, onions, basil, oregano, olives.
  marshmallows: gelatin, sugar, corn.
  marzipan: almonds, sugar, eggs.
  mayonnaise: eggs, mustard, soy, lemon, vinegar.
  meatballs: beef, pork, wheat, eggs, parmesan, onions, garlic.
  meringue: eggs, sugar.
  mirin: alcohol, rice.
  miso: soy, barley, rice.
  naan: wheat, yogurt, ghee, eggs.
  noodles: wheat, eggs.
  nougat: eggs, almonds, peanuts, honey, sugar, milk.
  nutella: hazelnuts, milk, cocoa, soy, sugar.
  oat milk: oats.
  oyster sauce: oysters, soy, wheat, sugar, corn.
  pasta: wheat.
  pastrami: beef, garlic, coriander, mustard.
  pastry: wheat, butter, eggs.
  peanut butter: peanuts.
  peanut butter cups: peanuts, milk, cocoa, soy, sugar.
  pepperoni: pork, beef, garlic, paprika.
  pesto: basil, pine nuts, parmesan, garlic, olives.
  praline: pecans, sugar, butter, cream.
  pretzels: wheat, barley, yeast.
  raita: yogurt, cucumber, mint, cumin, cilantro, onions.
  ranch: buttermilk, eggs, garlic, onions, chives, dill.
  ravioli: wheat, eggs, cheese.
  rolls: wheat, butter, eggs.
  roux: wheat, butter.
  salami: pork, beef, garlic, wine.
  salsa: tomatoes, onions, chili, cilantro, garlic, lime.
  satay: peanuts, soy, coconut, garlic, chili, fish.
  sausage: pork, wheat, garlic.
  seitan: wheat, soy.
  shrimp scampi: shrimp, butter, garlic, wine, lemon.
  soy milk: soy.
  soy sauce: soy, wheat.
  sriracha: chili, garlic, sugar, vinegar.
  stock: meat, onions, celery, carrots, garlic.
  stuffing: wheat, butter, eggs, meat, onions, celery, sage.
  surimi: fish, eggs, wheat, crab.
  tamari: soy.
  tapenade: olives, capers, anchovies, garlic, lemon.
  tartar sauce: eggs, capers, cucumber, onions.
  teriyaki: soy, wheat, alcohol, garlic, ginger, sesame, sugar.
  toast: wheat, butter.
  tortellini: wheat, eggs, cheese.
  tortillas: wheat, corn.
  tzatziki: yogurt, cucumber, garlic, dill, lemon, olives.
  vegetable stock: onions, celery, carrots, garlic.
  vermouth: alcohol, grapes.
  vinaigrette: vinegar, olives, mustard, garlic, shallots.
  worcestershire sauce: anchovies, barley, vinegar, onions, garlic, sugar.
  za'atar: sesame, thyme, oregano.
  """)

test "a prepared food rules out all that it often has" {
  missed = cookbook.flat_map(recipe => {
    recipe.others.filter(it => not rules_out(it, recipe.food)).map(it => "{it} in {recipe.food}")
  })

  expect missed == []
}

test "a prepared food is never taken as checked, however it's listed" {
  (before, after) = each(("", ""), ("2 cups fresh ", ""), ("rice and ", ""), ("", ", salt"))
  names = cookbook.map(recipe => "{before}{recipe.food}{after}")
  expect names.filter(name => knows_ingredient(name)) == []
}

test "nor is anything that's made by a recipe, whichever food it's named after" {
  (before, after) = each(
    ("fried ", ""),
    ("", " sauce"),
    ("", " paste"),
    ("", " extract"),
    ("", " cups"),
    ("", " in syrup"),
    ("honey garlic ", ""),
    ("2 cups dairy-free ", ""),
  )
  names = pantry.names.map(food => "{before}{food}{after}")
  expect names.filter(name => knows_ingredient(name)) == []
}

test "nor is a product that's sold under a plain food's name, in whichever order it's written" {
  powders =
    ["chicken", "beef", "pork", "fish", "mushroom", "coconut milk"].map(it => (it, "powder"))
  others: List<(Str, Str)> = [
    ("chili", "canned"),
    ("chili", "sweet"),
    ("yogurt", "frozen"),
    ("bran", "flakes"),
    ("tofu", "smoked"),
    ("pork", "smoked"),
    ("beef", "dried"),
  ]
  for (food, word) in powders + others {
    expect knows_ingredient(food)
    for name in ["{word} {food}", "{food} {word}", "2 cups {word} plain {food}"] {
      expect not knows_ingredient(name) and not knows_ingredient("rice and {name}")
    }
  }
}

// Each plain food, with the other names that a guest might avoid it by. Nobody is told to check
// one of these, so a link that's missing here goes unnoticed at the table.
const larder = pantry.sentences("""
  gluten, barley, rye, oats: gluten.
  wheat, spelt, durum, kamut, einkorn, flour: wheat, gluten.
  semolina, bulgur, freekeh: durum, wheat, gluten.
  couscous: semolina, durum, wheat, gluten.
  farro: spelt, einkorn, wheat, gluten.
  triticale: wheat, rye, gluten.
  bran: wheat, oats, gluten.
  malt: barley, gluten.
  oat flour: oats, gluten.
  rice, rice flour: rice.
  corn, cornmeal, cornstarch: corn.
  dairy, milk, buttermilk, kefir, whey, casein, lactose: dairy, milk, lactose, casein, whey.
  butter, ghee: butter, dairy, milk, casein.
  cream, crème fraîche, half and half: cream, dairy, milk, lactose, casein, whey.
  yogurt, labneh: yogurt, dairy, milk, lactose, casein, whey.
  cheese, parmesan, cheddar, feta, mozzarella, ricotta, brie, camembert, gouda, gruyère, halloumi,
    paneer, pecorino, gorgonzola, stilton, manchego, provolone, cotija:
    cheese, dairy, milk, lactose, casein, whey.
  mascarpone: cream, cheese, dairy, milk, casein.
  burrata: mozzarella, cream, cheese, dairy, milk, casein.
  nuts, peanuts: peanuts, nuts, legumes.
  tree nuts, almonds, walnuts, pecans, cashews, pistachios, hazelnuts, macadamias, pine nuts,
    brazil nuts, chestnuts: tree nuts, nuts.
  almond flour: almonds, tree nuts, nuts.
  coconut, coconut milk, coconut cream, coconut flour: coconut.
  sesame, tahini: sesame.
  vegetable oil: soy, canola, sunflower, corn.
  seafood, fish, anchovies, salmon, tuna, cod, haddock, halibut, trout, sardines, mackerel, herring,
    tilapia, bass, snapper, pollock, bonito: fish, seafood.
  caviar, roe: roe, fish, seafood.
  shellfish, crustaceans, shrimp, crab, lobster, crayfish: crustaceans, shellfish, seafood.
  mollusks, clams, mussels, oysters, scallops, squid, octopus, snails: mollusks, shellfish, seafood.
  meat, mince, liver, ribs, gelatin: pork, beef, lamb, chicken, red meat, meat.
  beef, steak, veal, brisket: beef, red meat, meat.
  pork, lard: pork, red meat, meat.
  red meat, lamb, venison, rabbit: red meat, meat.
  poultry, chicken, turkey, duck, goose: poultry, meat.
  legumes, lentils, peas: legumes.
  beans, butter beans, lupin: beans, legumes.
  chickpeas, chickpea flour: chickpeas, beans, legumes.
  soy, tofu: soy, legumes.
  edamame: soy, beans, legumes.
  alliums, garlic, leeks, chives: alliums.
  onions, shallots, scallions: onions, alliums.
  nightshades, potatoes, eggplant, tomatillos: nightshades.
  tomatoes, passata: tomatoes, nightshades.
  pepper, black pepper: pepper.
  bell peppers: pepper, nightshades.
  chili, jalapeños, cayenne, habaneros, paprika: chili, pepper, nightshades.
  chipotle: jalapeños, chili, pepper, nightshades.
  mushrooms, porcini, shiitake, portobello, cremini, chanterelles, oyster mushrooms,
    chestnut mushrooms: mushrooms.
  celery, celeriac: celery.
  lettuce, butter lettuce, lamb's lettuce, romaine: lettuce.
  squash, pumpkin, butternut, zucchini: squash.
  fruit, apples, pears, peaches, plums, apricots, cherries, grapes, bananas, mango, pineapple, kiwi,
    melon, figs, dates, pomegranate: fruit.
  citrus, lemon, lime, grapefruit: citrus, fruit.
  orange, mandarins: orange, citrus, fruit.
  berries, strawberries, raspberries, blueberries, blackberries, cranberries: berries, fruit.
  mustard seeds: mustard.
  wine, sherry, marsala, port, champagne: wine, grapes, alcohol.
  brandy: grapes, alcohol.
  cider: apples, alcohol.
  sake: rice, alcohol.
  rum, tequila: alcohol.
  cocoa, cocoa butter: cocoa.
  """)

// These are only themselves.
const loners = """
  buckwheat, quinoa, millet, eggs, sunflower, canola, chia, flax, avocado, olives, capers, carrots,
  cucumber, arugula, spinach, kale, cabbage, broccoli, cauliflower, asparagus, beets, radishes,
  fennel, rhubarb, sweet potatoes, water chestnuts, ginger, basil, cilantro, parsley, mint, dill,
  thyme, rosemary, oregano, sage, bay, cumin, turmeric, cinnamon, nutmeg, cardamom, saffron,
  vanilla, salt, sugar, honey, maple, water, vinegar, yeast, baking soda, cream of tartar
  """

fn listed_in(text: Str) -> List<Text> { text.split(',').list().map(name => Text(name.trim())) }

test "a plain food is ruled out by each name that it goes by" {
  missed = larder.flat_map(sentence => {
    listed_in(sentence.food).flat_map(food => {
      sentence.others.filter(it => not rules_out(it, food)).map(it => "{it} in {food}")
    })
  })

  expect missed == []
}

test "no food is called plain until someone has said what it is" {
  described = larder.flat_map(sentence => listed_in(sentence.food)) + listed_in(loners)
  expect pantry.plain_foods.filter(food => not described.has(food)) == []
}
