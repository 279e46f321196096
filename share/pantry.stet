// What the app knows about food. Each list has a sentence for each food, as in "food: this, that."
// Where recipes vary, it lists what a food often has, since a needless gap does less harm than a
// missed allergen.

// These are offered as boxes to tick, and shown beside the ingredients that have them.
pub const commonly_avoided: List<Text> = [
  "gluten", "dairy", "eggs", "peanuts", "tree nuts", "soy", "sesame", "fish", "shellfish", "meat",
  "pork", "alcohol",
]

// Feta is cheese, and something that's only called cheese may be feta.
pub const kinds = """
  gluten: wheat, barley, rye, triticale.
  wheat: spelt, durum, semolina, farro, bulgur, freekeh, kamut, einkorn.
  dairy: milk, butter, buttermilk, cream, cheese, yogurt, ghee, kefir, labneh, whey, casein,
    lactose, crème fraîche, half and half.
  cheese: parmesan, cheddar, feta, mozzarella, ricotta, brie, camembert, gouda, gruyère, halloumi,
    paneer, mascarpone, pecorino, gorgonzola, stilton, burrata, manchego, provolone, cotija.
  nuts: peanuts, tree nuts.
  tree nuts: almonds, walnuts, pecans, cashews, pistachios, hazelnuts, macadamias, pine nuts,
    brazil nuts, chestnuts.
  seafood: fish, shellfish.
  fish: anchovies, salmon, tuna, cod, haddock, halibut, trout, sardines, mackerel, herring,
    tilapia, bass, snapper, pollock, bonito.
  shellfish: crustaceans, mollusks.
  crustaceans: shrimp, crab, lobster, crayfish.
  mollusks: clams, mussels, oysters, scallops, squid, octopus, snails.
  meat: red meat, poultry.
  red meat: beef, pork, lamb, venison, rabbit.
  poultry: chicken, turkey, duck, goose.
  alcohol: wine, beer, rum, brandy, whiskey, bourbon, vodka, gin, tequila, sake, mirin, liqueur,
    cider.
  wine: sherry, marsala, port, vermouth, champagne.
  alliums: onions, garlic, leeks, chives.
  onions: shallots, scallions.
  nightshades: tomatoes, potatoes, eggplant, bell peppers, chili, tomatillos.
  pepper: black pepper, bell peppers, chili.
  chili: jalapeños, cayenne, chipotle, habaneros, paprika.
  legumes: beans, lentils, chickpeas, peas, soy, peanuts, lupin.
  mushrooms: porcini, shiitake, portobello, cremini, chanterelles, oyster mushrooms,
    chestnut mushrooms.
  fruit: citrus, berries, apples, pears, peaches, plums, apricots, cherries, grapes, bananas,
    mango, pineapple, kiwi, melon, figs, dates, pomegranate.
  citrus: lemon, lime, orange, grapefruit, mandarins.
  berries: strawberries, raspberries, blueberries, blackberries, cranberries.
  mustard: mustard seeds.
  beans: butter beans.
  lettuce: butter lettuce, lamb's lettuce, romaine.
  squash: pumpkin, butternut, zucchini.
  """

// Eggs are in mayonnaise, and so in everything that mayonnaise is in.
pub const found_in = """
  gluten: oats.
  wheat: flour, couscous, seitan, soy sauce, beer, bran, surimi, triticale.
  durum: semolina, bulgur, freekeh.
  spelt: farro.
  einkorn: farro.
  rye: triticale.
  flour: bread, pasta, noodles, pastry, cake, cookies, crackers, tortillas, dough, batter,
    dumplings, gnocchi, roux, gravy, pretzels, béchamel, frangipane, falafel, fried onions.
  bread: breadcrumbs, panko, croutons, pita, naan, baguette, brioche, sourdough, focaccia, ciabatta,
    buns, rolls, bagels, toast, stuffing, meatballs, sausage, burgers.
  pasta: spaghetti, macaroni, lasagna, penne, orzo, linguine, fettuccine, tagliatelle, fusilli,
    rigatoni, ravioli, tortellini, fresh pasta, lasagna sheets.
  barley: malt, beer, miso, worcestershire sauce.
  oats: oatmeal, granola, oat milk, oat flour, bran.
  milk: dairy, chocolate, custard, béchamel, cake, margarine, eggnog, batter, nougat, hot cocoa.
  lactose: dairy.
  casein: dairy.
  whey: dairy.
  butter: pastry, brioche, cake, cookies, caramel, hollandaise, roux, frosting, lemon curd, buns,
    rolls, toast, stuffing, frangipane, praline, shrimp scampi, ghee.
  buttermilk: ranch, coleslaw, fried chicken.
  cream: ice cream, ganache, eggnog, caramel, custard, praline, ranch, crème fraîche,
    half and half, mascarpone, burrata.
  yogurt: tzatziki, raita, naan, labneh.
  cheese: ravioli, tortellini, lasagna.
  mozzarella: burrata.
  parmesan: pesto, caesar dressing, meatballs.
  eggs: mayonnaise, meringue, custard, hollandaise, brioche, cake, cookies, batter, ice cream,
    eggnog, lemon curd, meatballs, fresh pasta, tagliatelle, fettuccine, ravioli, tortellini,
    gnocchi, nougat, marzipan, frangipane, frosting, pastry, buns, rolls, naan, stuffing, burgers,
    noodles, dumplings, surimi, fried rice.
  mayonnaise: aioli, ranch, caesar dressing, coleslaw, tartar sauce.
  nuts: granola, praline, nougat, nut butter.
  peanuts: peanut butter, satay.
  almonds: marzipan, frangipane, amaretto, almond milk, almond flour, almond butter.
  cashews: cashew cream, cashew milk, pesto.
  hazelnuts: nutella.
  pine nuts: pesto.
  soy: tofu, soy sauce, tamari, tempeh, miso, edamame, soy milk, lecithin, chocolate, margarine,
    mayonnaise, vegetable oil.
  canola: vegetable oil.
  sunflower: vegetable oil.
  soy sauce: teriyaki, hoisin, oyster sauce, satay, gochujang, seitan, dumplings, fried rice.
  sesame: tahini, halva, za'atar, hoisin, bagels, buns, falafel, teriyaki, dumplings, fried rice,
    chili oil.
  tahini: hummus, baba ghanoush.
  fish: dashi, caviar, roe, surimi, kimchi, satay, fried fish.
  roe: caviar.
  anchovies: worcestershire sauce, caesar dressing, tapenade.
  oysters: oyster sauce.
  shrimp: curry paste, kimchi, shrimp scampi.
  meat: sausage, meatballs, stock, gravy, gelatin, hot dogs, mince, liver, ribs.
  pork: bacon, ham, prosciutto, pancetta, guanciale, chorizo, salami, pepperoni, lard, dumplings.
  beef: steak, veal, brisket, burgers, suet, pastrami, salami, pepperoni, lasagna.
  gelatin: marshmallows, jello.
  liqueur: amaretto.
  garlic: pesto, aioli, hummus, tzatziki, kimchi, curry paste, sriracha, harissa, chorizo, salsa,
    marinara, tapenade, baba ghanoush, caesar dressing, ranch, vinaigrette, croutons, falafel,
    guacamole, dumplings, fried rice, gochujang, hoisin, teriyaki, satay, hot sauce, chili oil,
    chili powder, worcestershire sauce, stock, vegetable stock, meatballs, sausage, hot dogs,
    salami, pepperoni, pastrami, shrimp scampi.
  onions: stock, vegetable stock, salsa, gravy, ketchup, guacamole, curry paste, marinara, burgers,
    meatballs, coleslaw, ranch, raita, tartar sauce, vinaigrette, worcestershire sauce, falafel,
    kimchi, dumplings, fried rice, fried onions.
  celery: stock, vegetable stock, celeriac.
  mustard: dijon, mayonnaise, curry powder, vinaigrette, pastrami.
  tomatoes: ketchup, salsa, passata, marinara, guacamole.
  potatoes: gnocchi, fries.
  chili: sriracha, harissa, gochujang, hot sauce, curry paste, curry powder, kimchi, salsa, chorizo,
    guacamole, hoisin, satay, pepperoni, chili oil, chili powder.
  jalapeños: chipotle.
  cilantro: salsa, guacamole, curry paste, curry powder, falafel, harissa, raita, pastrami.
  beans: chickpeas, edamame, lupin.
  chickpeas: hummus, falafel, chickpea flour.
  corn: polenta, cornmeal, cornstarch, masa, grits, corn tortillas, tortillas, corn flakes,
    vegetable oil.
  rice: rice flour, rice noodles, rice milk, fried rice, miso, gochujang, mirin, sake.
  coconut: coconut milk, coconut cream, coconut flour, coconut yogurt, granola, satay.
  cocoa: chocolate, cocoa butter, hot cocoa.
  chocolate: nutella, ganache, peanut butter cups.
  avocado: guacamole.
  basil: pesto, marinara.
  eggplant: baba ghanoush.
  lemon: lemon curd, hummus, mayonnaise, hollandaise, baba ghanoush, tzatziki, tapenade,
    shrimp scampi.
  batter: fried chicken, fried fish.
  roux: béchamel, gravy.
  malt: bagels, pretzels, corn flakes, gochujang.
  yeast: bread, dough, pretzels, beer.
  ghee: naan.
  béchamel: lasagna.
  peanut butter: peanut butter cups.
  pistachios: halva.
  worcestershire sauce: caesar dressing.
  crab: surimi.
  chicken: fried chicken.
  stock: gravy, stuffing.
  wine: dijon, salami, shrimp scampi.
  rum: eggnog.
  mirin: teriyaki.
  chives: ranch.
  marinara: lasagna.
  paprika: hot dogs.
  bell peppers: harissa.
  cornstarch: baking powder, custard, marshmallows, oyster sauce.
  orange: mandarins.
  lime: guacamole, salsa.
  apples: cider.
  apricots: amaretto.
  grapes: wine, brandy.
  olives: tapenade, pesto, marinara, aioli, vinaigrette, hummus, baba ghanoush, tzatziki, harissa,
    focaccia, ciabatta.
  capers: tapenade, tartar sauce.
  cabbage: coleslaw, kimchi.
  carrots: coleslaw, stock, vegetable stock.
  cucumber: tzatziki, raita, tartar sauce.
  radishes: kimchi.
  peas: fried rice.
  shiitake: dashi.
  parsley: falafel.
  dill: ranch, tzatziki.
  mint: raita.
  oregano: marinara, chili powder, za'atar.
  thyme: za'atar.
  rosemary: focaccia.
  sage: stuffing.
  cumin: curry paste, curry powder, chili powder, harissa, hummus, falafel, raita.
  turmeric: curry powder.
  ginger: curry paste, curry powder, kimchi, teriyaki.
  nutmeg: béchamel, eggnog.
  vanilla: custard.
  vinegar: mayonnaise, vinaigrette, dijon, ketchup, hot sauce, sriracha, worcestershire sauce.
  honey: granola, nougat, halva.
  sugar: cake, cookies, brioche, frosting, caramel, chocolate, custard, ice cream, meringue,
    marshmallows, jello, lemon curd, marzipan, frangipane, praline, nougat, halva, granola,
    corn flakes, eggnog, hot cocoa, liqueur, ketchup, sriracha, hoisin, teriyaki, oyster sauce,
    worcestershire sauce.
  lasagna sheets: lasagna.
  noodles: lasagna sheets.
  """

// These are read as the food that they follow.
pub const other_names = """
  eggs: yolks, albumen.
  peanuts: groundnuts.
  hazelnuts: filberts.
  soy: soya, soybeans.
  soy sauce: soya sauce, shoyu.
  seafood: sea food.
  shellfish: shell fish.
  shrimp: prawns, scampi.
  squid: calamari.
  mollusks: molluscs.
  cheese: queso.
  parmesan: parmigiano, grana padano.
  yogurt: yoghurt.
  mayonnaise: mayo.
  pastry: phyllo, filo, crust.
  cookies: biscuits, ladyfingers, shortbread.
  crackers: graham.
  lasagna: lasagne.
  stock: broth, bouillon.
  vegetable stock: vegetable broth.
  worcestershire sauce: worcestershire.
  za'atar: zaatar.
  lamb: mutton.
  whiskey: whisky.
  cilantro: coriander, coriander seeds.
  sesame: sesame seeds.
  sunflower: sunflower seeds.
  pumpkin: pumpkin seeds.
  chia: chia seeds.
  flax: flax seeds.
  fennel: fennel seeds.
  cumin: cumin seeds.
  celery: celery seeds.
  eggplant: aubergine.
  zucchini: courgette.
  chickpeas: garbanzos.
  corn: maize.
  cocoa: cacao.
  chili: chilli, chile, chili peppers.
  bell peppers: capsicum, sweet peppers.
  black pepper: peppercorns.
  lasagna sheets: lasagne sheets, lasagna noodles.
  chili powder: chilli powder, chile powder.
  chili oil: chilli oil, chile oil.
  corn flakes: cornflakes.
  butter beans: butterbeans.
  tomatoes: cherry tomatoes, plum tomatoes, grape tomatoes.
  flour: bread flour, cake flour, pastry flour.
  """

// A guest who enters chili powder may well mean chili, so they avoid that.
pub const named_after = """
  chili: chili oil, chili powder.
  chicken: fried chicken.
  fish: fried fish.
  onions: fried onions.
  rice: fried rice, rice flour, rice milk, rice noodles.
  shrimp: shrimp scampi.
  oysters: oyster sauce.
  corn: corn flakes, corn tortillas.
  oats: oat flour, oat milk.
  cocoa: hot cocoa, cocoa butter.
  coconut: coconut cream, coconut flour, coconut milk, coconut yogurt.
  lemon: lemon curd.
  chickpeas: chickpea flour.
  soy: soy milk, soy sauce.
  nuts: nut butter.
  almonds: almond butter, almond flour, almond milk.
  cashews: cashew cream, cashew milk.
  peanuts: peanut butter.
  peanut butter: peanut butter cups.
  lasagna sheets: lasagna.
  """

// In a restriction, each of these words is part of one name with these foods and their kinds, as in
// "peanut oil". Anywhere else it's a food of its own, as in "salt oil sugar". When in doubt, leave
// a food out, since the guest then gets a warning.
pub const made_from = """
  oil: nuts, sesame, olives, sunflower, canola, coconut, corn, soy, beans, avocado, flax, chia,
    pumpkin, mustard, bran, fish, liver, garlic, citrus, basil, mint, oregano, rosemary.
  powder: dairy, eggs, nuts, soy, sesame, coconut, coconut milk, meat, seafood, mushrooms, alliums,
    tomatoes, beets, celery, pepper, mustard, ginger, cilantro, cumin, turmeric, cinnamon, nutmeg,
    cardamom, vanilla, cocoa, chocolate, malt, custard, stock, gravy.
  juice: fruit, tomatoes, carrots, beets, celery, cucumber, ginger, clams.
  zest: citrus.
  leaves: bay, basil, cilantro, parsley, mint, dill, thyme, rosemary, oregano, sage, lettuce,
    arugula, spinach, kale, cabbage, celery, mustard, lime, grapes, bananas, gelatin.
  leaf: bay, basil, cilantro, mint, sage, lettuce, celery, lime, grapes, bananas, gelatin.
  flakes: pepper, coconut, almonds, oats, bran, wheat, barley, rye, rice, quinoa, fish, crab,
    potatoes, onions, garlic, parsley, yeast, chocolate, salt.
  sauce: seafood, meat, nuts, sesame, tahini, beans, tomatoes, pepper, garlic, mushrooms, mustard,
    mint, apples, cranberries, plums, cheese, cream, butter, yogurt, wine, chocolate, caramel,
    pasta, hoisin, teriyaki, tamari, satay, sriracha, marinara, pesto, béchamel, hollandaise,
    tzatziki, ranch, soy sauce.
  paste: seafood, nuts, sesame, tahini, soy, beans, miso, tomatoes, olives, pepper, garlic, ginger,
    harissa, gochujang, vanilla, dates.
  extract: vanilla, beans, nuts, coconut, citrus, mint, rum, yeast, malt, meat.
  syrup: maple, corn, rice, barley, malt, sugar, fruit, nuts, ginger, vanilla, chocolate, caramel.
  greens: mustard, beets.
  whites: eggs.
  """

// What a guest avoids if they enter one of these words.
pub const diets = """
  vegetarian: meat, seafood.
  vegan: meat, seafood, dairy, eggs, honey.
  pescatarian: meat.
  celiac: gluten.
  coeliac: gluten.
  """

// Only these are taken as checked. Any other food counts as prepared, which means that it's made of
// several foods by a recipe that varies. Listing nutmeg and butternut also keeps them from being
// read as nuts and butter.
pub const plain_foods = split_names("""
  gluten, wheat, barley, rye, triticale, spelt, durum, semolina, farro, bulgur, freekeh, kamut,
    einkorn, oats, rice, corn, buckwheat, quinoa, millet, couscous, bran, malt, cornmeal,
    cornstarch, flour, oat flour, rice flour, almond flour, chickpea flour, coconut flour,
  dairy, milk, butter, buttermilk, cream, yogurt, ghee, kefir, labneh, whey, casein, lactose,
    crème fraîche, half and half, cheese, parmesan, cheddar, feta, mozzarella, ricotta, brie,
    camembert, gouda, gruyère, halloumi, paneer, mascarpone, pecorino, gorgonzola, stilton, burrata,
    manchego, provolone, cotija, eggs,
  nuts, peanuts, tree nuts, almonds, walnuts, pecans, cashews, pistachios, hazelnuts, macadamias,
    pine nuts, brazil nuts, chestnuts, coconut, coconut milk, coconut cream, sesame, tahini,
    sunflower, canola, chia, flax,
  seafood, fish, anchovies, salmon, tuna, cod, haddock, halibut, trout, sardines, mackerel, herring,
    tilapia, bass, snapper, pollock, bonito, caviar, roe, shellfish, crustaceans, shrimp, crab,
    lobster, crayfish, mollusks, clams, mussels, oysters, scallops, squid, octopus, snails,
  meat, red meat, beef, steak, veal, brisket, pork, lamb, venison, rabbit, poultry, chicken, turkey,
    duck, goose, mince, liver, ribs, lard, gelatin,
  legumes, beans, butter beans, lentils, chickpeas, peas, soy, edamame, tofu, lupin, alliums,
    onions, garlic, leeks, chives, shallots, scallions, nightshades, tomatoes, passata, potatoes,
    eggplant, bell peppers, tomatillos, mushrooms, porcini, shiitake, portobello, cremini,
    chanterelles, oyster mushrooms, chestnut mushrooms, avocado, olives, capers, carrots, celery,
    celeriac, cucumber, lettuce, butter lettuce, lamb's lettuce, romaine, arugula, spinach, kale,
    cabbage, broccoli, cauliflower, asparagus, beets, radishes, fennel, rhubarb, pumpkin, squash,
    butternut, zucchini, sweet potatoes, water chestnuts,
  fruit, citrus, lemon, lime, orange, grapefruit, mandarins, berries, strawberries, raspberries,
    blueberries, blackberries, cranberries, apples, pears, peaches, plums, apricots, cherries,
    grapes, bananas, mango, pineapple, kiwi, melon, figs, dates, pomegranate,
  pepper, black pepper, chili, jalapeños, cayenne, chipotle, habaneros, paprika, mustard seeds,
    ginger, basil, cilantro, parsley, mint, dill, thyme, rosemary, oregano, sage, bay, cumin,
    turmeric, cinnamon, nutmeg, cardamom, saffron, vanilla,
  wine, sherry, marsala, port, champagne, cider, sake, brandy, rum, tequila,
  salt, sugar, honey, maple, cocoa, cocoa butter, water, vinegar, vegetable oil, yeast, baking soda,
    cream of tartar
  """)

// These are plain too, though they're read a word at a time, as "butter chicken" is.
pub const plain_phrases = split_names("""
  maple syrup, corn syrup, coconut sugar, coconut water, apple cider, rice wine, rice vinegar,
  wine vinegar, rice wine vinegar, cider vinegar, apple cider vinegar, sherry vinegar, malt vinegar,
  rye flour, barley flour, buckwheat flour, corn flour, oat bran, garbanzo beans, soy beans,
  edamame beans, vanilla beans, romaine lettuce, butternut squash, cream cheese, crab meat,
  tuna steak, salmon steak
  """)

// A word that's harmless elsewhere makes a prepared food of these. Chicken powder is stock.
pub const prepared_when = """
  powder: meat, chicken, beef, pork, fish, mushrooms, coconut milk.
  canned: chili, meat.
  sweet: chili, mince.
  frozen: yogurt.
  flakes: bran.
  smoked: meat, chicken, turkey, duck, beef, brisket, pork, ribs, tofu.
  dried: meat, beef, pork, venison.
  """

pub data Sentence { food: Text, others: List<Text> }

pub fn sentences(list: Str) -> List<Sentence> {
  list.split('.').list().filter_map(sentence => {
    (food, others) = sentence.cut(':')
    Sentence { food: food.trim(), others: split_names(try others) }
  })
}

fn split_names(text: Str) -> List<Text> { text.split(',').list().map(name => Text(name.trim())) }

// Every food, in alphabetical order.
pub const names: List<Text> = all_names()

fn all_names() -> List<Text> {
  var found = copy plain_foods
  for sentence in sentences(kinds) + sentences(found_in) + sentences(other_names) {
    if not found.has(sentence.food) { found.push(sentence.food) }
    for name in sentence.others {
      if not found.has(name) { found.push(name) }
    }
  }

  found.sorted()
}
