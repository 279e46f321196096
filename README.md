# A Plate for Everyone

A potluck menu that checks whether each guest can put together a whole meal, and tells cooks which small change would feed the most people.

A host names the courses and sends round a link. Guests say what they avoid, and cooks list their ingredients. Everyone then sees each plate and its gaps as they change, and there are cards to print for the buffet. A pantry of common foods knows that butter is dairy and that soy sauce has wheat. It only knows English, and nothing of traces or brands, so it doesn't replace telling the cook about a serious allergy.

No list can know every recipe, so only a plain food, such as rice, butter, flour, chicken or olive oil, is treated as checked. A prepared food, such as marinara, rules out what it often has, but may have more. Beyond that it's treated like an ingredient that the app doesn't know: the dish counts, and its cook, its eaters and its card are told to check it.

A cook who has the jar can give an ingredient its contents. Those add to what it rules out, and once they're ticked as "That's everything" they replace the guess. A guest who relies on that is told, and so is the cook.

As a cook types a new dish's name, they're offered finished dishes from their own potlucks to start from. The copy has every ingredient and entry, but its cook has to say again that the list is finished, and that each label is everything.

It has these limits:
- With that tick, a name keeps what it says outright, so peanut butter is still peanuts and flour is still gluten. Beyond that the app takes the cook's word, even for a ham with no pork.
- Avoiding a product doesn't rule out its source, unless its name says so. "Peanut butter" rules out peanuts, but tahini doesn't rule out sesame, tofu edamame, or chocolate cocoa. So guests are told to name the food itself.
- Cheese, yogurt, tofu, coconut milk and wine count as plain. So does a bare "vinegar", though it may be malt, and "vegetable oil" passes for peanuts. Products with plain-sounding names, such as canned chili, are listed by hand, so others will pass as checked.
- "Vegan" and "gluten-free" reach one food in an ingredient's name. So "gluten-free chocolate cake" is still ruled out for gluten, until its contents are listed and ticked.
- Any one ingredient that's left makes a dish, even salt. The app doesn't guess what a dish can do without, so it may suggest leaving the chicken out of roast chicken until the cook marks that as essential.

    stet run --watch    # serves it at http://127.0.0.1:8081, and prints the sign-up codes that it would mail
    stet prove
    stet test --scripts

Those need Node 22.15 or later, and one script needs Python 3. To try the built server, run `stet build && SMTP=log tmp/main`. It starts with no settings, but nobody can sign up until SMTP is set.

NOTES.md has the rules and the open questions. In the code, start with src/meal.stet and src/changes.stet, which work out plates and suggestions, and then src/state.stet and src/access.stet, which say who may do and see what. The page is in site/.

## What's proved

Plates and suggestions:
- A dish counts for a guest exactly when its list is finished, all that they avoid is absent or on the side, and something is left for them. They have a gap exactly when no dish in the course counts.
- A course without a gap is to check for a guest exactly when no dish that counts was checked in full against all that they avoid. A dish that's to check never has something that they avoid mixed in.
- Restrictions and recipes are saved as they were sent. Those rules are then given just the saved guests and each course's saved dishes, with every restriction, ingredient, entry and tick (src/spread.stet).
- The plates, the full plate, the menu and the cook's preview are sent what those rules say, including what to skip, which dishes on a plate are to check, and how many gaps an ingredient's going would close. A guest is never refused them.
- A dish on a full plate is saved as finished. Whatever in it matches one of that guest's saved restrictions, by its name or by an entry, is on the side, and they're told to skip it. The one exception is a ticked name that doesn't say so outright, and then they're sent the cook's saved list.
- The suggestions are just the ingredients that aren't essential, and whose going would close a gap and take the dish from nobody. They're ranked by gaps closed, and then by plates completed, which are those of the fed guests who had only that gap.
- If nothing has changed since a suggestion was sent, saving either "Leave it out" or "Serve on the side" closes the gaps of just the guests who are named, and opens none. Those of them who then have the course to check are just those who were sent in that button's warning (src/buttons.stet).
- No suggestion is for an ingredient that's saved as essential, and neither of those buttons can change one. The cook's preview never advises leaving out one that's ticked in the form.
- A course with gaps asks for a dish without each thing that its hungry guests avoid. Two names only become one entry if they're spelled alike, or all their words agree.

Contents (src/spread.stet and src/contents.stet):
- An ingredient rules out just what its entries and its name do, and once it's ticked, the name only counts for what it says outright. It's checked exactly when every entry is plain, and it's either ticked or has a plain name.
- Without the tick, contents never make a dish count for anyone, or take away a doubt.
- The menu and the cook's preview name just the guests who would avoid an ingredient without its tick, and don't with it. Their full plates are sent just those lists. A dish that only counts for someone because of its ticks has such an ingredient.
- "Serve on the side" keeps every entry and tick, and "Leave it out" keeps those of the other ingredients.

Starting from a saved dish (src/offers.stet):
- Every offer is a finished dish whose name has the typed text, at a potluck that the cook is a guest at, and is sent with its saved name, cook and potluck. Fewer than two characters offer nothing.
- There are five at most, by latest date and then by name, and such a dish is only left out for five that rank at least as high.
- A guest who chooses a finished dish is sent its name and all its ingredients as they're saved, in order, with every entry and each "On the side" and "Essential", and no "That's everything". Putting those in the form, and unticking "This list is finished", is only tested.
- Saving or removing a dish, or pressing a suggestion's button, changes no other dish. Deleting a potluck changes none at another potluck.

Who may do what:
- No mutation lets anyone change another's restrictions, edit another's dish, or remove it while its cook is still a guest.
- No mutation lets anyone but the host change a potluck or remove another guest, or lets anyone put someone else on a guest list.
- No mutation saves a list of ingredients that has exactly the same name twice, or an ingredient that's both essential and on the side. Nor does one save more than 60 entries in a dish, or "That's everything" with none.
- No mutation gives another potluck to someone who hosts 50 or more.
- Accepting an invitation only seats someone who has the potluck's present link. Leaving or being removed takes them off the guest list.

Who may see what (src/privacy.stet and src/refusals.stet):
- Someone who isn't on a potluck's guest list gets one and the same refusal from every query and mutation that takes its id, whatever is saved. It isn't among their potlucks either.
- What a query that takes a potluck's id tells a guest doesn't depend on any other potluck, or on what anyone outside it avoids.
- No reply to a query or mutation that takes a potluck's id depends on its link, unless it's to the host.
- Opening a link shows only the potluck's name, date and host, and whether it's over.

## Where the proofs stop

- **At the pantry.** They take its word for which names match, what a name says outright, which foods are plain, and which restrictions are understood. The same goes for how a name is split into words, whatever their case or number, and for how the offers ignore case and accents.
- **At the server's reply.** They don't cover how the page draws it, or the totals that the page adds up. They trust sign-in to say who is calling, and the store to keep its rows.
- **At today's exports,** for who may see what. Those proofs list the queries and mutations by hand. Nor does a proof stop a new mutation from seating its own caller without the link. They say nothing of timing, or of ids, which begin with a counter.
- **At calls that return.** They don't rule out a panic, and they don't show that a valid change is accepted.

## What's only tested

- Looking names up in the pantry, including the foods that a card warns of, and that the names which the menu takes for one food rule out the same foods. The pantry, and the recipes and plain foods that it's tested against, are written by hand, and no dietitian has checked them.
- What a name says outright, and that this is never more than it rules out with no contents (src/reading.tests).
- That the form, the menu, the cards and the full plate show contents and who relies on them, and that an entry can't be listed twice. src/reliance.tests has a model of the rules for contents.
- That contents last through "It's essential" and a reload, and that an older screen keeps an entry that it hadn't heard of, or else names it and asks (src/contents_form.tests).
- That the form only shows offers for a new dish with no ingredient, that a copy lasts through a reload, and what happens when an offer is slow, lost or out of date (src/offers_form.tests). Also that no dish is offered twice.
- That each screen shows what's to check, against a model in src/doubts.tests, that a warning has semicolons just when it names an entry, and that a suggestion and its two questions show the right warning.
- That a suggestion's buttons are accepted, that none is sent twice, and the order of ties, against a model in src/gaps.tests. Also that "It's essential" saves the tick, and changes no plate and no other suggestion.
- That the page asks again whether a suggestion feeds and warns the same guests, just before it makes the change, and that a cook's form follows other people's changes (src/meanwhile.tests). A change in the moment between that question and the save isn't noticed.
- That an export which the proofs don't list keeps a potluck from outsiders, and that no screen is sent an email address. The compiler does check that only two functions can read a saved list of restrictions, and that only the host's query can read a link.
- That replacing a link, removing a guest or moving a past potluck ends the old link for good, and that other changes keep it (src/links.tests). Also that the host is told, and the rules about dates, which trust the server's clock.
- That a host who has more than 50 potlucks can still change and delete them, and that one who has fewer can plan another.
- Every screen and its figures, against a potluck that was worked out by hand in src/supper.tests.
- Races, stale screens, reloaded forms, lost replies, crashes, and a potluck at the limits in share/limits.stet.

## What's checked as it runs

That the host and every cook are guests, and that every dish has a course, is checked after every change. src/runs.tests tries long runs of changes against that.

So is the rule that a potluck whose date is over can't get a new date and keep its link. An ingredient's limit of 30 entries is checked as each call is read.

## Stet's parts

The page uses the look, data_table, sortable, combobox, dialog, menus, tabs, toasts, drafts, avatar and icons. It leaves out tooltips, since a warning about food has to show on a phone, where nothing hovers. The offers use the combobox's keys but not its list, which would either cover the ingredients' field, or choose the first offer at Enter. The plates are hand-written SVG, since no part draws one.

## Putting it online

Stet's pages are experimental. Anyone who can reach the site can sign up, and there's no admin.

For a hosting service, run `stet release --verify --target x86_64-linux-gnu` and then `stet deploy docker`, which adds a Dockerfile and out/backup. Ship everything in out/, and give it these settings. `stet doc DEPLOY BACKUPS` has the rest.
- HOST=0.0.0.0 serves other machines, and PORT is 8080 by default. HOSTS lists the names that people call it by, separated by commas, such as notes.example.com or a router's nas.lan or nas.fritz.box. The server refuses any other, apart from an address or a local name such as localhost.
- STET_BEHIND_PROXY=https says that a proxy in front of it handles TLS. With no proxy, as on a local network, set it to `none`. Passwords and cookies then travel unencrypted.
- DATA is the folder that it saves in, which has to be on a disk that lasts. After the first start, set DATA_THERE=1, so that it won't start empty if that disk is missing. Back it up with `out/backup --from FOLDER --to NEW_FOLDER`, and never with cp.
- SMTP is the mail relay's HOST:PORT, and SMTP_LOGIN is user:password@HOST if it needs a login. MAIL_FROM is the sender's address, and SITE_URL is where a mail's links lead.
