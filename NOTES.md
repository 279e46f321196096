# Notes

## Rules that always hold

Anyone with an account can host a potluck. Everyone at a potluck is a guest, including its host, and a guest who adds a dish is its cook. Nobody is in charge of the whole site. A guest's *full plate* is the screen that goes through every dish for them. Which foods a name stands for goes by the pantry, within the limits in README.md.

Plates:
- A dish counts for me only when everything that I avoid is absent or on the side, and something is left for me to eat.
- "On the side" is a promise, and the cook is told who is relying on it.
- A dish whose ingredient list is unfinished counts for nobody.
- I have a gap in a course exactly when none of its dishes counts for me.
- No screen shows me as fed in a course without a warning, when all that I could eat there is to check.
- A suggestion never says that it feeds me without a warning, when its dish would be to check for me.
- A warning never puts a dish on my plate that has something I avoid mixed in.
- My plate always tells me which dish on the table it means.
- If I'm told that leaving out an ingredient closes some gaps, and nothing has changed since that was worked out, it closes exactly those, and takes the dish away from nobody. Serving a suggested ingredient on the side does the same.
- Nobody is advised to leave out an ingredient that its cook has marked essential.

Contents (a cook may list *entries* for an ingredient, and tick "That's everything"):
- If I avoid an entry, or what the name says outright, that ingredient is never mixed into a dish on my plate.
- Without the tick, contents only add to what the name rules out. They never make a dish count for me, or count as checked.
- I rely on the tick if I'd avoid the ingredient without it, and don't with it. The cook's form and the menu then name me, even if I answered later. If the dish is on my plate, my full plate says that it goes by the cook's list, and shows the list.

Starting from a saved dish (a new dish's form makes *offers*):
- The form gets every ingredient and entry of the dish that I chose.
- My copy counts for nobody until I say that its list is finished.
- Changing or removing either dish never changes the other.

Lists of foods:
- A food only leaves my list of what I avoid when I remove it.
- No list gains a food that I neither typed nor chose.
- No word of a restriction that names a food is silently dropped. Either it rules that food out, or the restriction isn't understood. But words that the pantry has as one food's name are that one food, even in the plural.

Two screens:
- Changes from two screens are put together, and a save never silently loses a restriction or an entry that it hadn't heard of.
  - In "What I avoid" there's no question. What either added stays, what either removed goes, and a name that both added is listed once. If one adds a food and the other removes it, the later save stands. The form shows the joined list as soon as it hears of the other's save. If that's over 40, I'm told, and nothing is saved.
  - A dish is joined ingredient by ingredient. If both have changed one ingredient's entries, the cook is asked which to keep. The form always names any saved entry that saving would remove.

Who may do what:
- Only I can change what I avoid.
- Only its cook can add or change a dish, including its ingredients' contents. Nobody else, not even the host, can remove it while its cook is a guest, short of deleting the potluck.
- Only the host can change a potluck, its courses or its invitation link.
- A link that has ended never admits anyone again.
- Nobody can put me on a guest list, and only I or the host can take me off one.
- The host is always a guest, every cook is a guest, and every dish is in one of its potluck's courses.

Who may see what:
- Only its guests can see a potluck's place, guests, dishes, contents and plates.
- Only people who share a potluck with me can see what I avoid.
- Only the host is shown the invitation link. Whoever has it can see the potluck's name, date and host, and can join.
- Nobody is shown my email address.

## Other rules

Matching names (share/pantry.stet has the foods):
- Case, accents and plurals make no difference to which food a word is, and an entry may name several foods.
- Avoiding a food rules out the kinds that the pantry lists for it, and whatever the pantry says often has it, so dairy rules out butter and pesto. A vague ingredient may be any of its kinds, so "mixed nuts" has peanuts.
- A word that the pantry doesn't know matches the same word, and any food that it begins or ends with. An emoji is such a word.
- Only a plain food, such as rice, butter or olive oil, is taken as checked. A prepared food rules out what it often has, and is to check beyond that. Those include bread, pasta, cured meat, nut butters, sauces, substitutes, anything fried, a few products such as canned chili and chicken powder, and two foods in one name, as in "butter chicken".
- Avoiding fried chicken, peanut butter, soy sauce or the like rules out the food that it's named after.
- A restriction that has several things with only spaces between them is also read a word at a time, so "eggs soy milk" rules out eggs, soy and milk.
- In a restriction, "oil", "juice", "sauce" and the like are only part of a name straight after a food, in the singular, that the pantry says they're made from, as in "peanut oil". Anywhere else, as in "vegan no oil" or "peanuts oil", they rule out any ingredient with that word, and the restriction isn't understood. So do "greens", "sweets" and "red 40".
- "Gluten-free", "vegan" and the like are believed only of the first food in an ingredient's name, and only if every other word before that food is known just to describe or measure it. So they reach past "plain", but not past "or", a comma or an unknown word. "Free of" takes nothing away.
- A look-alike that the pantry lists is only what it is, so butter beans aren't dairy, and oyster mushrooms aren't shellfish. Any other name is read a word at a time, and may be taken for what it sounds like.

Contents:
- Each entry is read by itself, as an ingredient would be, so "vegan" in the ingredient's name doesn't reach it. Whoever avoids an entry avoids the whole ingredient, which is skipped, left out or served on the side as one thing.
- The tick replaces the guess at what a prepared food often has. The name keeps what it says outright, if it would rule that out with no contents: its own words and foods, any food that it's named after, and whatever those are kinds of. A plain food in it keeps all that it has, even at either end of a word. So cheesecake and ice cream stay dairy, eggnog eggs, and meatballs any meat.
- A name doesn't say outright what it's believed to be free of, or a word that's only part of a name in the pantry. So the tick can clear "gluten-free chocolate cake" of gluten, and "peanut butter cookies" of dairy.
- The menu and the cards give contents in brackets after the ingredient, ending "and maybe more" if unticked.
- An ingredient has up to 30 entries, with none twice, and a dish up to 60. The tick needs at least one, and the form's advice ignores it until then.
- Contents belong to that ingredient in that dish, and go when it's removed. But a name that's typed in place of one that was taken back with Backspace counts as its correction, which keeps its entries and clears its ticks.

What's to check:
- An ingredient is checked if every entry in it is plain, and either its name is plain or it's ticked as "That's everything". A warning names an entry as "xanthan gum in mayonnaise".
- If a warning names several things that couldn't be checked, and any is an entry, they're parted with semicolons, as in "xanthan gum in mayonnaise; stock; marinara".
- A dish that counts for a guest who avoids anything is to check for them if it has an ingredient that isn't checked, even one on the side that they'd skip, or if one of their restrictions isn't understood. Their full plate names that ingredient, entry or restriction.
- A course is to check for a guest when it has dishes that count for them, and all of those are to check. It counts as filled in every figure and ranking.
- A suggestion names those whom it feeds for whom the dish, without its ingredient, would be to check. The question before "Leave it out" or "Serve on the side" names them for the dish that its own button would make.
- A plate names its courses to check and draws them with a question mark, and the guest list marks them. The guest list also marks each dish that's to check for a guest, even when another fills the course. The summary says how many guests have one, in all and in each course.
- On the menu and in its cook's form, a dish names the ingredients that couldn't be checked, and those of its eaters who have a restriction that isn't understood. Its card names those ingredients too.

Forms:
- In "What I avoid", clicking an empty box always leaves it ticked, whatever has been typed. Typing a box's name, in any case, ticks that box.
- Entering a name that's already in a list of ingredients, entries or restrictions, in any case, leaves the list as it is, with its contents and ticks. A suggested food is only added by a click, or by the arrow keys and Enter.
- An unsaved dish, list of restrictions or new potluck stays on the device, and comes back marked as unsaved when the same form is opened again. For a new dish, that's the form of the course that it was begun in. Canceling, discarding or signing out erases it.

Offers:
- Once a new dish's name has two characters, its form offers the finished dishes whose names have that text. They come from every potluck that the cook is a guest at now, past or to come, whoever cooked them. Case, accents and spaces at either end of the text make no difference.
- There are five at most: the latest potluck date first, and then by name from A to Z, whatever its case or accents. Each shows the dish, its cook and its potluck's name.
- Nothing is offered while the form has an ingredient, or when changing a saved dish.
- Choosing one fills in its name and its ingredients, in order, with their contents and their "On the side" and "Essential" ticks. "This list is finished" and every "That's everything" are unticked, even if the cook had already ticked the first.
- The form gets the dish as it's saved at the moment of choosing. If by then it has gone, is unfinished or is no longer the cook's to see, they're told, and nothing is filled in. "Add to the menu" waits for it, and an ingredient that's entered meanwhile is kept, unless the offer has one of the same name.
- Nothing is saved until "Add to the menu", and the copy's cook is whoever presses that.
- An offer is chosen by a click, or by the arrow keys and Enter in the name's field. Tab passes the offers by, and Enter alone sends the form.

Guests:
- Each person keeps one list of what they avoid, which applies at all their potlucks, including past ones that they haven't left.
- An invitation's link ends when the date is over in every time zone, or when it's replaced. It's replaced just when the host asks, removes a guest, or moves a potluck whose date is over. In that last case the host is told.
- A guest who leaves or is removed takes their dishes with them.
- Someone who hasn't said what they avoid has no plate, and is counted neither as fed nor as a gap.

Potlucks:
- One can't be planned for, or moved to, a date that has passed, but a past one can be edited.
- A person may host 50 at a time, including past ones. Anyone who already has more keeps them, and can't plan another until they have fewer than 50.
- No two courses have the same name, and a course can't be removed while it has dishes.

Dishes:
- When dishes at a potluck share a name, in any course and whatever its case, accents or spaces, the guest list and the full plate give the cook with each, as in "Potato salad (Ann's)". Unfinished dishes count too.
- If two are still alike, because one cook brought both or two cooks share a name, each gets a number, as in "Potato salad #482 (Bo's)". So does one whose label would read like another dish's name. The menu, the cards and the suggestions show the number too.
- A dish keeps its number as others come and go, for as long as it needs one, since its card may be printed. If two would get the same number, the newer takes the next that's free.
- A finished list has at least one ingredient, and no list has a name twice.
- A cook can tick an ingredient as "Essential" in the dish's form, or by "It's essential" on its suggestion, and untick it in the form. A suggestion's button that would leave it out, or put it on the side, is then refused. So is saving an ingredient as both essential and on the side.
- A course with gaps asks for a dish without each restriction of its hungry guests, in their own words. Spellings of one name, such as "Eggs" and "egg", are listed once.
- Changes are ranked by the gaps that they close, and then by the plates that they complete. None is offered for an unfinished dish.
- When a cook confirms a suggestion, it's only made if it would still feed the same guests, and be to check for the same ones. Otherwise they're told to look again.
