# A Plate for Everyone

A potluck menu that checks whether each guest can put together a whole meal, and tells cooks which small change would feed the most people.

A host names the courses and sends round a link. Guests say what they avoid, and cooks list their ingredients. Everyone then sees each plate and its gaps as they change, and there are cards to print for the buffet. A pantry of common foods knows that butter is dairy and that soy sauce has wheat. It only knows English, and nothing of traces or brands, so it doesn't replace telling the cook about a serious allergy.

No list can know every recipe, so only a plain food, such as rice, butter, flour, chicken or olive oil, is treated as checked. A prepared food, such as marinara, rules out what it often has, but may have more. Beyond that it's treated like an ingredient that the app doesn't know: the dish counts, and its cook, its eaters and its card are told to check it.

A cook who has the jar can give an ingredient its contents. Those add to what it rules out, and once they're ticked as "That's everything" they replace the guess. A guest who relies on that is told, and so is the cook.

As a cook types a new dish's name, they're offered finished dishes from their own potlucks to start from. The copy has every ingredient and entry, but its cook has to say again that the list is finished, and that each label is everything.

Dishes that share a name are shown on a plate with their cooks. Any that are still alike get a number, which the menu and the cards show too.

It has these limits:
- With that tick, a name keeps what it says outright, so peanut butter is still peanuts and flour is still gluten. Beyond that the app takes the cook's word, even for a ham with no pork.
- Avoiding a product doesn't rule out its source, unless its name says so. "Peanut butter" rules out peanuts, but tahini doesn't rule out sesame, tofu edamame, or chocolate cocoa. So guests are told to name the food itself.
- No word of a restriction that names a food is silently dropped: either it rules that food out, or the restriction counts as not understood. But words that together name one food stay that one food, even if they were meant as a list. So "soy milk" doesn't rule out milk, and "peanut oil" or "sesame oil sugar" doesn't rule out olive oil. A comma keeps two foods apart.
- Cheese, yogurt, tofu, coconut milk and wine count as plain. So does a bare "vinegar", though it may be malt, and "vegetable oil" passes for peanuts. Products with plain-sounding names, such as canned chili, are listed by hand, so others will pass as checked.
- "Vegan" and "gluten-free" reach one food in an ingredient's name. So "gluten-free chocolate cake" is still ruled out for gluten, until its contents are listed and ticked.
- A card that was printed before its dish needed a number doesn't have one, so print the cards once the menu is settled.
- Any one ingredient that's left makes a dish, even salt. The app doesn't guess what a dish can do without, so it may suggest leaving the chicken out of roast chicken until the cook marks that as essential.

    stet run --watch    # serves it at http://127.0.0.1:8081, and prints the sign-up codes that it would mail
    stet prove
    stet test --scripts

Those need Node 22.15 or later, and one script needs Python 3. To try the built server, run `stet build && SMTP=log tmp/main`. It starts with no settings, but nobody can sign up until SMTP is set.

NOTES.md has the rules and the open questions. In the code, start with src/meal.stet and src/changes.stet, which work out plates and suggestions, and then src/state.stet and src/access.stet, which say who may do and see what. The page is in site/.

## What's proved

These are proved of the server, and the next section says where they stop. An *entry* is one thing in an ingredient's contents, and *the tick* is "That's everything". A guest's *full plate* is the screen that goes through every dish for them. The *preview* is the advice in a dish's form.

Plates and suggestions:
- A dish counts for a guest exactly when its list is finished, all that they avoid is absent or on the side, and something is left for them. They have a gap exactly when no dish in the course counts.
- A guest is told to check a course exactly when some of its dishes count for them, but none of those could be checked in full. A dish that's to check never has something that they avoid mixed in.
- Recipes are saved as the server receives them. Plates are worked out from just the potluck's saved guests and dishes, with no restriction, ingredient, entry or tick left out (src/spread.stet).
- The plates, the full plate, the menu and the preview all follow those rules. That includes what to skip, which dishes are to check, and how many gaps would close without an ingredient. A guest is never refused them.
- A dish that a full plate gives a guest has a finished list. Any ingredient that they avoid, by its name or by an entry, is on the side, and they're told to skip it. The one exception is an ingredient that the tick has cleared for them, and then they're sent the cook's list for it.
- Leaving an ingredient out is suggested exactly when it isn't essential, and doing so would close a gap and take the dish from nobody. Suggestions are ranked by the gaps that they close, and then by how many guests would gain a whole meal.
- If nothing has changed since a suggestion was sent, saving either "Leave it out" or "Serve on the side" closes the gaps of just the guests that it names, and opens none. That button's warning names just those of them who then have the course to check (src/buttons.stet).
- No suggestion is for an ingredient that's saved as essential, and neither of those buttons can change one. The preview never advises leaving out one that's marked essential in the form.
- A course with gaps asks for a dish without each thing that its hungry guests avoid. Two restrictions are only listed as one if they're spelled alike, or all their words agree.

Telling dishes apart (src/labels.stet):
- No two dishes at a potluck are given exactly the same label for plates. A label is either the dish's saved name, or its card's title followed by its cook. That title is the saved name, perhaps with a number.
- The guest list and the full plate are sent each dish's label, and the menu, the cards and the suggestions its title. Which names count as alike, and which dishes get a number, is only tested.

What I avoid (share/diet_change.stet):
- A save removes just the foods that the form says were removed, and adds just those that it says were added, whatever another screen has saved since. An added name may be there in another case. If the saved list is the one that the form began from, the form's is saved as it's sent. That the form reports each tick and typed name is only tested.

Contents (src/spread.stet and src/contents.stet):
- An ingredient rules out just what its entries and its name do. With the tick, the name only counts for what it says outright.
- An ingredient counts as checked exactly when every entry is plain, and it has either the tick or a plain name.
- Without the tick, contents never make a dish count for anyone, or take away a warning.
- A guest relies on a tick if they'd avoid the ingredient without it, and don't with it. The menu and the preview name just those guests, and their full plates are sent just those lists. A dish that only counts for someone because of a tick always names them.
- "Serve on the side" keeps every entry and tick, and "Leave it out" keeps those of the other ingredients.

Starting from a saved dish (src/offers.stet):
- Every offer is a finished dish whose name has the typed text, at a potluck that the cook is a guest at, and is sent with its saved name, cook and potluck. Fewer than two characters offer nothing.
- There are five at most, by latest date and then by name. A dish that matches is only left out if all five rank at least as high.
- A guest who chooses a finished dish is sent its name and all its ingredients as they're saved, in order, with every entry and each "On the side" and "Essential", and no "That's everything". Putting those in the form, and unticking "This list is finished", is only tested.
- Changing or removing a saved dish, or pressing a suggestion's button, changes no other dish. Deleting a potluck changes none at another potluck. Adding a dish, such as a copy, changes none of another cook's. That it leaves the cook's own alone is only tested.

Who may do what:
- Nobody can change another's restrictions or dish. Nor can they remove another's dish, except that the host can remove its cook or delete the potluck.
- Only the host can change a potluck or remove another guest. Nobody can put someone else on a guest list.
- No dish is saved with exactly the same ingredient name twice, or with more than 60 entries. No ingredient is saved as both essential and on the side, or with the tick and no entries.
- Someone who hosts 50 potlucks or more can't gain another.
- Accepting an invitation only seats someone who has the potluck's present link. Leaving or being removed takes them off the guest list.

Who may see what (src/privacy.stet and src/refusals.stet):
- Someone who isn't on a potluck's guest list gets one and the same refusal from every request that names it, whatever is saved. It isn't among their potlucks either.
- What a guest is told when they ask about one potluck gives away nothing of any other, or of what anyone outside it avoids.
- No request that names a potluck gives away anything of its link, except to the host.
- Opening a link shows only the potluck's name, date and host, and whether it's over.

## Where the proofs stop

- **At the pantry.** They take its word for which names match, what a name says outright, which foods are plain, and which restrictions are understood. The same goes for how a name is split into words, whatever their case or number, and for how the offers ignore case and accents.
- **At the server.** They don't cover whether a form sends what was typed, what a dish's form keeps when two screens disagree, how the page draws a reply, or the totals that it adds up. They trust sign-in to say who is calling, and the store to keep its rows.
- **At today's exports,** for who may see what. Those proofs list the queries and mutations by hand. Nor does a proof stop a new mutation from seating its own caller without the link. They say nothing of timing, or of ids, which begin with a counter.
- **At calls that return.** They don't rule out a panic, and they don't show that a valid change is accepted, or that a search for offers is answered.

## What's only tested

- Looking names up in the pantry, including the foods that a card warns of, and that the names which the menu takes for one food rule out the same foods. The pantry, and the recipes and plain foods that it's tested against, are written by hand, and no dietitian has checked them.
- That no word of a restriction that names a food is silently dropped (src/reading.tests). Which words name a food, and which pairs name one, are listed by hand.
- That clicking an empty box ticks it whatever has been typed, that a form's changes to what I avoid are joined with another screen's, and that a joined list of over 40 is refused with a message (src/diet_form.tests).
- That entering a listed name again adds nothing, and keeps its contents and ticks (src/food_picker.tests).
- That each dish on a plate matches one card, whatever the case or accents of its name or its cook's, and that it keeps its number as other dishes come and go (src/labels.tests).
- What a name says outright, and that this is never more than it rules out with no contents (src/reading.tests).
- That the form, the menu, the cards and the full plate show contents and who relies on them, and that an entry can't be listed twice. src/reliance.tests has a model of the rules for contents.
- That contents last through "It's essential" and a reload, and that an older screen keeps an entry that it hadn't heard of, or else names it and asks (src/contents_form.tests).
- That the form only shows offers for a new dish with no ingredient, that a copy lasts through a reload, and what happens when an offer is slow, lost or out of date (src/offers_form.tests). Also that no dish is offered twice.
- That each screen shows what's to check, against a model in src/to_check_model.tests, that a warning has semicolons just when it names an entry, and that a suggestion and its two questions show the right warning.
- That a suggestion's buttons are accepted, that none is sent twice, and the order of ties, against a model in src/suggestions_model.tests. Also that "It's essential" saves the tick, and changes no plate and no other suggestion.
- That the page asks again whether a suggestion feeds and warns the same guests, just before it makes the change, and that a cook's form follows other people's changes (src/stale_advice.tests). A change in the moment between that question and the save isn't noticed.
- That an export which the proofs don't list keeps a potluck from outsiders, and that no screen is sent an email address. The compiler does check that only two functions can read a saved list of restrictions, and that only the host's query can read a link.
- That replacing a link, removing a guest or moving a past potluck ends the old link for good, and that other changes keep it (src/invitations_model.tests). Also that the host is told, and the rules about dates, which trust the server's clock.
- That a host who has more than 50 potlucks can still change and delete them, and that one who has fewer can plan another.
- Every screen and its figures, against a potluck that was worked out by hand in src/helpers/supper.tests.
- Races, stale screens, reloaded forms, lost replies, crashes, and a potluck at the limits in share/limits.stet.

## What's checked as it runs

That the host and every cook are guests, and that every dish has a course, is checked after every change. src/invariants.tests tries long runs of changes against that.

So is the rule that a potluck whose date is over can't get a new date and keep its link. An ingredient's limit of 30 entries is checked as each call is read.

## Stet's parts

The page uses the look, data_table, sortable, combobox, dialog, menus, tabs, toasts, drafts, avatar and icons. It leaves out tooltips, since a warning about food has to show on a phone, where nothing hovers. The offers use the combobox's keys but not its list, which would either cover the ingredients' field, or choose the first offer at Enter. The plates are hand-written SVG, since no part draws one.

## Putting it online

Stet's pages are experimental. Anyone who can reach the site can sign up, and there's no admin.

For a hosting service, run `stet release --verify --target x86_64-linux-gnu` and then `stet deploy docker`, which adds a Dockerfile and out/backup. Ship everything in out/, and give it these settings. `stet doc DEPLOY BACKUPS` has the rest.
- HOST=0.0.0.0 serves other machines, and PORT is 8080 by default. HOSTS lists the names that people call it by, separated by commas, such as notes.example.com or a router's nas.lan or nas.fritz.box. The server refuses any other, apart from an address or a local name such as localhost.
- STET_BEHIND_PROXY=https says that a proxy in front of it handles TLS. With no proxy, as on a local network, set it to `none`. Passwords and cookies then travel unencrypted.
- DATA is the folder that it saves in, which has to be on a disk that lasts. After the first start, set DATA_THERE=1, so that it won't start empty if that disk is missing. Back it up with `out/backup --from FOLDER --to NEW_FOLDER`, and never with cp.
- SMTP is the mail relay's HOST:PORT, and SMTP_LOGIN is user:password@HOST if it needs a login. MAIL_FROM is the sender's address, and SITE_URL is where a mail's links lead.
