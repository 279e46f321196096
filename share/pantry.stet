// What the app knows about food. Each list has a sentence for each food, as in "food: this, that."
// Where recipes vary, it lists what a food often has, since a needless gap does less harm than a
// missed allergen.

// These are offered as boxes to tick, and shown beside the ingredients that have them.
pub const commonly_avoided: List<Text> = [
  "gluten", "dairy", "eggs", "peanuts", "tree nuts", "soy", "sesame", "fish", "shellfish", "meat",
  "pork", "alcohol",
]

// Feta is cheese, and something that's only called cheese may be feta.
pub const kinds = """
  gluten: wheat, barley, rye, triticale.
  wheat: spelt, durum, semolina, farro, bulgur, freekeh, kamut, einkorn.
  dairy: milk, butter, buttermilk, cream, cheese, yogurt, ghee, kefir, labneh, whey, casein,
    lactose, crème fraîche, half and half.
  cheese: parmesan, cheddar, feta, mozzarella, ricotta, brie, camembert, gouda, gruyère, halloumi,
    paneer, mascarpone, pecorino, gorgonzola, stilton, burrata, manchego, provolone, cotija.
  nuts: peanuts, tree nuts.
  tree nuts: almonds, walnuts, pecans, cashews, pistachios, hazelnuts, macadamias, pine nuts,
    brazil nuts, chestnuts.
  seafood: fish, shellfish.
  fish: anchovies, salmon, tuna, cod, haddock, halibut, trout, sardines, mackerel, herring,
    tilapia, bass, snapper, pollock, bonito.
  shellfish: crustaceans, mollusks.
  crustaceans: shrimp, crab, lobster, crayfish.
  mollusks: clams, mussels, oysters, scallops, squid, octopus, snails.
  meat: red meat, poultry.
  red meat: beef, pork, lamb, venison, rabbit.
  poultry: chicken, turkey, duck, goose.
  alcohol: wine, beer, rum, brandy, whiskey, bourbon, vodka, gin, tequila, sake, mirin, liqueur,
    cider.
  wine: sherry, marsala, port, vermouth, champagne.
  alliums: onions, garlic, leeks, chives.
  onions: shallots, scallions.
  nightshades: tomatoes, potatoes, eggplant, bell peppers, chili, tomatillos.
  pepper: black pepper, bell peppers, chili.
  chili: jalapeños, cayenne, chipotle, habaneros, paprika.
  legumes: beans, lentils, chickpeas, peas, soy, peanuts, lupin.
  mushrooms: porcini, shiitake, portobello, cremini, chanterelles.
  fruit: citrus, berries, apples, pears, peaches, plums, apricots, cherries, grapes, bananas,
    mango, pineapple, kiwi, melon, figs, dates, pomegranate.
  citrus: lemon, lime, orange, grapefruit, mandarins.
  berries: strawberries, raspberries, blueberries, blackberries, cranberries.
  """

// Eggs are in mayonnaise, and so in everything that mayonnaise is in.
pub const found_in = """
  gluten: oats.
  wheat: flour, couscous, seitan, soy sauce, beer, bran.
  flour: bread, pasta, noodles, pastry, cake, cookies, crackers, tortillas, dough, batter,
    dumplings, gnocchi, roux, gravy, pretzels, béchamel.
  bread: breadcrumbs, panko, croutons, pita, naan, baguette, brioche, sourdough, focaccia,
    ciabatta, buns, rolls, bagels, toast, stuffing, meatballs, sausage.
  pasta: spaghetti, macaroni, lasagna, penne, orzo, linguine, fettuccine, tagliatelle, fusilli,
    rigatoni, ravioli, tortellini, fresh pasta.
  barley: malt, beer, miso, worcestershire sauce.
  oats: oatmeal, granola, oat milk, oat flour.
  milk: dairy, chocolate, custard, béchamel, cake, margarine.
  lactose: dairy.
  butter: pastry, brioche, cake, cookies, caramel, hollandaise, roux, frosting, lemon curd.
  buttermilk: ranch.
  cream: ice cream, ganache.
  yogurt: tzatziki, raita, naan.
  cheese: ravioli, tortellini.
  parmesan: pesto, caesar dressing.
  eggs: mayonnaise, meringue, custard, hollandaise, brioche, cake, cookies, batter, ice cream,
    eggnog, lemon curd, meatballs, fresh pasta, tagliatelle, fettuccine, ravioli, tortellini,
    gnocchi.
  mayonnaise: aioli, ranch, caesar dressing, coleslaw, tartar sauce.
  nuts: granola, praline, nougat, nut butter.
  peanuts: peanut butter, satay.
  almonds: marzipan, frangipane, amaretto, almond milk, almond flour, almond butter.
  cashews: cashew cream, cashew milk, pesto.
  hazelnuts: nutella.
  pine nuts: pesto.
  soy: tofu, soy sauce, tamari, tempeh, miso, edamame, soy milk, lecithin, chocolate.
  soy sauce: teriyaki, hoisin, oyster sauce, satay, gochujang.
  sesame: tahini, halva, za'atar, hoisin.
  tahini: hummus, baba ghanoush.
  fish: dashi, caviar, roe, surimi, kimchi.
  anchovies: worcestershire sauce, caesar dressing, tapenade.
  oysters: oyster sauce.
  shrimp: curry paste, kimchi.
  meat: sausage, meatballs, stock, gravy, gelatin, hot dogs, mince, liver, ribs.
  pork: bacon, ham, prosciutto, pancetta, guanciale, chorizo, salami, pepperoni, lard.
  beef: steak, veal, brisket, burgers, suet, pastrami, salami, pepperoni.
  gelatin: marshmallows, jello.
  liqueur: amaretto.
  garlic: pesto, aioli, hummus, tzatziki, kimchi, curry paste, sriracha, harissa, chorizo, salsa.
  onions: stock, vegetable stock, salsa, gravy, ketchup, guacamole, curry paste.
  celery: stock, vegetable stock, celeriac.
  mustard: dijon, mayonnaise, curry powder, vinaigrette.
  tomatoes: ketchup, salsa, passata, marinara.
  potatoes: gnocchi, fries.
  chili: sriracha, harissa, gochujang, hot sauce, curry paste, curry powder, kimchi, salsa,
    chorizo.
  cilantro: salsa, guacamole, curry paste, curry powder.
  chickpeas: hummus, falafel, chickpea flour.
  corn: polenta, cornmeal, cornstarch, masa, grits, corn tortillas.
  rice: rice flour, rice noodles, rice milk.
  coconut: coconut milk, coconut cream, coconut flour, coconut yogurt.
  cocoa: chocolate, cocoa butter.
  chocolate: nutella, ganache.
  avocado: guacamole.
  basil: pesto.
  eggplant: baba ghanoush.
  lemon: lemon curd, hummus.
  """

// These are read as the food that they follow.
pub const other_names = """
  eggs: yolks, albumen.
  peanuts: groundnuts.
  hazelnuts: filberts.
  soy: soya, soybeans.
  soy sauce: soya sauce, shoyu.
  seafood: sea food.
  shellfish: shell fish.
  shrimp: prawns, scampi.
  squid: calamari.
  mollusks: molluscs.
  cheese: queso.
  parmesan: parmigiano, grana padano.
  yogurt: yoghurt.
  mayonnaise: mayo.
  pastry: phyllo, filo, crust.
  cookies: biscuits, ladyfingers, shortbread.
  crackers: graham.
  lasagna: lasagne.
  stock: broth, bouillon.
  vegetable stock: vegetable broth.
  worcestershire sauce: worcestershire.
  za'atar: zaatar.
  lamb: mutton.
  whiskey: whisky.
  cilantro: coriander.
  eggplant: aubergine.
  zucchini: courgette.
  chickpeas: garbanzos.
  corn: maize.
  cocoa: cacao.
  chili: chilli, chile, chili peppers.
  bell peppers: capsicum, sweet peppers.
  black pepper: peppercorns.
  """

// What a guest avoids if they enter one of these words.
pub const diets = """
  vegetarian: meat, seafood.
  vegan: meat, seafood, dairy, eggs, honey.
  pescatarian: meat.
  celiac: gluten.
  coeliac: gluten.
  """

// Foods that are only themselves. Listing nutmeg and butternut keeps them from being read as nuts
// and butter.
const plain_foods = """
  salt, sugar, water, vinegar, olives, capers, yeast, honey, maple, vanilla, baking soda,
  baking powder, cream of tartar, sunflower, canola, vegetable oil, buckwheat, quinoa, millet,
  chia, flax, carrots, cucumber, lettuce, romaine, arugula, spinach, kale, cabbage, broccoli,
  cauliflower, asparagus, beets, radishes, fennel, rhubarb, pumpkin, squash, butternut,
  sweet potatoes, water chestnuts, ginger, parsley, mint, dill, thyme, rosemary, oregano, sage,
  bay, cumin, turmeric, cinnamon, nutmeg, cardamom, saffron
  """

pub data Entry { food: Text, others: List<Text> }

pub fn entries(list: Str) -> List<Entry> {
  list.split('.').list().filter_map(sentence => {
    (food, others) = sentence.cut(':')
    Entry { food: food.trim(), others: split_names(try others) }
  })
}

fn split_names(text: Str) -> List<Text> { text.split(',').list().map(name => Text(name.trim())) }

// Every food, in alphabetical order.
pub const names: List<Text> = all_names()

fn all_names() -> List<Text> {
  var found = split_names(plain_foods)
  for entry in entries(kinds) + entries(found_in) + entries(other_names) {
    if not found.has(entry.food) { found.push(entry.food) }
    for name in entry.others {
      if not found.has(name) { found.push(name) }
    }
  }

  found.sorted()
}
