// The pantry lists where each ingredient is found, which makes it hard to see what a food lacks.
// This goes food by food, and is written from recipes, so don't derive it from the pantry.
import ../share/pantry
import ./reading { knows_ingredient, rules_out }

// Each prepared food, with what it often has.
const cookbook = pantry.entries("""
  aioli: eggs, garlic, olives, lemon.
  almond butter: almonds.
  almond milk: almonds.
  amaretto: alcohol, almonds, apricots, sugar.
  baba ghanoush: eggplant, sesame, garlic, lemon, olives.
  bacon: pork.
  bagels: wheat, barley, sesame, yeast.
  baguette: wheat, yeast.
  baking powder: corn.
  batter: wheat, eggs, milk.
  beer: alcohol, barley, wheat, yeast.
  béchamel: butter, wheat, nutmeg.
  bread: wheat, yeast.
  breadcrumbs: wheat.
  brioche: wheat, butter, eggs, sugar.
  buns: wheat, butter, eggs, sesame.
  burgers: beef, wheat, eggs, onions.
  caesar dressing: anchovies, eggs, parmesan, garlic, lemon, mustard, barley.
  cake: wheat, eggs, butter, sugar.
  caramel: sugar, butter, cream.
  cashew cream: cashews.
  cashew milk: cashews.
  chili oil: chili, garlic, sesame.
  chili powder: chili, cumin, garlic, oregano.
  chocolate: cocoa, milk, soy, sugar.
  chorizo: pork, garlic, paprika.
  ciabatta: wheat, olives.
  coconut yogurt: coconut.
  coleslaw: cabbage, carrots, onions, eggs, buttermilk.
  cookies: wheat, butter, eggs, sugar.
  corn flakes: corn, barley, sugar.
  corn tortillas: corn.
  crackers: wheat.
  croutons: wheat, garlic.
  curry paste: chili, garlic, shallots, shrimp, ginger, cumin.
  curry powder: turmeric, cumin, coriander, mustard, chili, ginger.
  custard: eggs, cream, sugar, vanilla, corn.
  dashi: fish, mushrooms.
  dijon: mustard, wine, vinegar.
  dough: wheat, yeast.
  dumplings: wheat, eggs, pork, soy, sesame, scallions, garlic.
  eggnog: eggs, milk, cream, sugar, nutmeg, rum.
  falafel: chickpeas, garlic, onions, wheat, sesame, cilantro, parsley, cumin.
  fettuccine: wheat, eggs.
  focaccia: wheat, olives, rosemary.
  frangipane: almonds, butter, eggs, wheat, sugar.
  fresh pasta: wheat, eggs.
  fried chicken: chicken, wheat, buttermilk, eggs.
  fried fish: fish, wheat, eggs, milk.
  fried onions: onions, wheat.
  fried rice: rice, eggs, soy, wheat, sesame, scallions, garlic, peas.
  fries: potatoes.
  frosting: butter, sugar, eggs.
  ganache: cocoa, cream.
  gnocchi: potatoes, wheat, eggs.
  gochujang: chili, soy, rice, barley, garlic.
  granola: oats, almonds, peanuts, honey, coconut.
  gravy: meat, wheat, butter, onions, celery.
  guacamole: avocado, lime, onions, cilantro, tomatoes, chili, garlic.
  halva: sesame, pistachios, sugar, honey.
  ham: pork.
  harissa: chili, garlic, cumin, coriander, olives, bell peppers.
  hoisin: soy, wheat, sesame, garlic, chili, sugar.
  hollandaise: eggs, butter, lemon.
  hot cocoa: cocoa, milk, sugar.
  hot dogs: pork, beef, garlic, paprika.
  hot sauce: chili, vinegar, garlic.
  hummus: chickpeas, sesame, garlic, lemon, olives, cumin.
  ice cream: cream, eggs, sugar.
  jello: gelatin, sugar.
  ketchup: tomatoes, sugar, vinegar, onions.
  kimchi: cabbage, radishes, chili, garlic, scallions, ginger, fish, shrimp.
  lasagna: wheat, eggs, cheese, beef, tomatoes, onions, garlic.
  lasagna sheets: wheat, eggs.
  lemon curd: lemon, eggs, butter, sugar.
  liqueur: alcohol, sugar.
  margarine: milk, soy.
  marinara: tomatoes, garlic, onions, basil, oregano, olives.
  marshmallows: gelatin, sugar, corn.
  marzipan: almonds, sugar, eggs.
  mayonnaise: eggs, mustard, soy, lemon, vinegar.
  meatballs: beef, pork, wheat, eggs, parmesan, onions, garlic.
  meringue: eggs, sugar.
  mirin: alcohol, rice.
  miso: soy, barley, rice.
  naan: wheat, yogurt, ghee, eggs.
  noodles: wheat, eggs.
  nougat: eggs, almonds, peanuts, honey, sugar, milk.
  nutella: hazelnuts, milk, cocoa, soy, sugar.
  oat milk: oats.
  oyster sauce: oysters, soy, wheat, sugar, corn.
  pasta: wheat.
  pastrami: beef, garlic, coriander, mustard.
  pastry: wheat, butter, eggs.
  peanut butter: peanuts.
  peanut butter cups: peanuts, milk, cocoa, soy, sugar.
  pepperoni: pork, beef, garlic, paprika.
  pesto: basil, pine nuts, parmesan, garlic, olives.
  praline: pecans, sugar, butter, cream.
  pretzels: wheat, barley, yeast.
  raita: yogurt, cucumber, mint, cumin, cilantro, onions.
  ranch: buttermilk, eggs, garlic, onions, chives, dill.
  ravioli: wheat, eggs, cheese.
  rolls: wheat, butter, eggs.
  roux: wheat, butter.
  salami: pork, beef, garlic, wine.
  salsa: tomatoes, onions, chili, cilantro, garlic, lime.
  satay: peanuts, soy, coconut, garlic, chili, fish.
  sausage: pork, wheat, garlic.
  seitan: wheat, soy.
  shrimp scampi: shrimp, butter, garlic, wine, lemon.
  soy milk: soy.
  soy sauce: soy, wheat.
  sriracha: chili, garlic, sugar, vinegar.
  stock: meat, onions, celery, carrots, garlic.
  stuffing: wheat, butter, eggs, meat, onions, celery, sage.
  surimi: fish, eggs, wheat, crab.
  tamari: soy.
  tapenade: olives, capers, anchovies, garlic, lemon.
  tartar sauce: eggs, capers, cucumber, onions.
  teriyaki: soy, wheat, alcohol, garlic, ginger, sesame, sugar.
  toast: wheat, butter.
  tortellini: wheat, eggs, cheese.
  tortillas: wheat, corn.
  tzatziki: yogurt, cucumber, garlic, dill, lemon, olives.
  vegetable stock: onions, celery, carrots, garlic.
  vermouth: alcohol, grapes.
  vinaigrette: vinegar, olives, mustard, garlic, shallots.
  worcestershire sauce: anchovies, barley, vinegar, onions, garlic, sugar.
  za'atar: sesame, thyme, oregano.
  """)

test "a prepared food rules out all that it often has" {
  missed = cookbook.flat_map(recipe => {
    recipe.others.filter(it => not rules_out(it, recipe.food)).map(it => "{it} in {recipe.food}")
  })

  expect missed == []
}

test "a prepared food is never taken as checked, however it's listed" {
  (before, after) = each(("", ""), ("2 cups fresh ", ""), ("rice and ", ""), ("", ", salt"))
  names = cookbook.map(recipe => "{before}{recipe.food}{after}")
  expect names.filter(name => knows_ingredient(name)) == []
}

test "nor is anything that's made by a recipe, whichever food it's named after" {
  (before, after) = each(
    ("fried ", ""),
    ("", " sauce"),
    ("", " paste"),
    ("", " extract"),
    ("", " cups"),
    ("", " in syrup"),
    ("honey garlic ", ""),
    ("2 cups dairy-free ", ""),
  )
  names = pantry.names.map(food => "{before}{food}{after}")
  expect names.filter(name => knows_ingredient(name)) == []
}
