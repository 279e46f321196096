# A Plate for Everyone

This is a potluck menu that checks whether each guest can put together a whole meal, and tells cooks which small change would feed the most people.

A host names the courses and sends round a link. Guests say what they avoid, and cooks list their ingredients. Everyone then sees each guest's plate, with a *gap* for any course in which they have nothing to eat. A cook can start from a dish that's been brought before, and there are cards to print for the buffet.

The app has a *pantry* of common foods, so it knows that butter is dairy and that soy sauce has wheat. If it can't be sure what's in an ingredient, such as marinara, it tells people to check the dish. A cook who has the jar can list its *contents*, and tick "That's everything".

## Running it

You need Stet, and Node 22.15 or later. Run this in the project's folder, and leave it running:

    stet run --watch

It serves the app at http://127.0.0.1:8081, and prints the sign-up codes that it would otherwise mail. Open that address, and try this:

1. **Sign up.** Press "Create an account". Enter ann@example.com, the name Ann and the password `a-long-password`, and press "Join". Copy the code from the terminal into "Code", and press "Join" again. Press "Say what you avoid" and then "Save", since Ann eats everything.
2. **Host a potluck.** Press "Host a potluck", name it Supper, and choose a date to come. Remove every course but Main, and press "Create potluck".
3. **Invite a guest.** Press "Copy link", and open the link in a private window. Sign up there in the same way, as Cy with cy@example.com, and press "Join the potluck". Press "Say what you avoid", tick Peanuts, and press "Save".
4. **Add a dish.** Back in Ann's window, open "Menu" and press "Add a dish". Name it Curry. Type rice, chickpeas and peanuts under "Ingredients", with Enter after each. Tick "This list is finished", and press "Add to the menu".
5. **See the gap.** Open "Plates". Cy's plate says "Nothing to eat", and the app suggests "Leave peanuts out of your Curry".
6. **Close it.** Press "Serve on the side", and then "I'll do that". The page now says "There's a plate for everyone".

## Its limits

The pantry only knows English, and nothing of traces or brands. It was written by hand, and no dietitian has checked it. **Always tell the cook about a serious allergy.**

It can pass a food that you avoid:
- Soybeans pass for "beans", parmesan for a vegetarian, and "vegetable oil" for peanuts. Add soy, parmesan or vegetable oil to your list too.
- Avoiding tahini doesn't rule out sesame, nor tofu edamame, nor chocolate cocoa. Name the food itself.
- Two foods may be read as one name, so "oats milk" and "soy milk" don't rule out milk. Put a comma between foods.
- Cheese, yogurt, tofu, coconut milk, wine and a bare "vinegar" are taken as checked. So are some products with plain-sounding names, such as scampi. Ask the cook if that matters to you.
- After "That's everything", a name keeps what it says outright, so peanut butter is still peanuts. Beyond that the app takes the cook's word, even for a ham with no pork, so read the list on your plate.

It can rule out a food that you could eat:
- Some names are ruled out for what they don't have, even with "That's everything", such as minced garlic, goat cheese, tuna steak and buckwheat flour. Write garlic, cheese, tuna or buckwheat.
- A pair that the pantry lacks, such as "palm oil", rules out every oil. Avoid just "palm" instead, though every dish will still be one to check.
- "Vegan" and "gluten-free" reach only one food in a name, so "gluten-free chocolate cake" is ruled out for gluten. List its contents, and tick "That's everything".

The screens have some rough edges:
- If a saved dish that you've chosen to start from is slow to come, it replaces an ingredient of the same name that you entered meanwhile. Wait for its list before you type.
- A form's advice can stay out of date after a dropped connection. Reload the page, which keeps what you've entered.
- If you erase an ingredient with Backspace and type another, the new one keeps its contents. Remove it with its × instead. A paste is split even at commas inside brackets, so paste contents into their own field.
- An unsaved dish can't be found once the course that it was begun in is removed. Add it to the menu early, even if its list is unfinished.
- The menu may ask for "a dish without vegan", which means a vegan dish. The "Menu" tab does nothing in a dish's form, so leave by saving or canceling.
- Any one ingredient makes a dish, even salt, so the app may suggest leaving the chicken out of roast chicken. Press "It's essential".
- Dishes with one name may be given numbers, which a card that was printed earlier won't have. Print the cards once the menu is settled.
- A guest who has left can join again by the same link, and see what everyone avoids. The host can press "Replace link".

A potluck has up to 8 courses, 100 guests and 100 dishes, and a list of ingredients or restrictions has up to 40 names. Suggestions can take about ten seconds on a contrived potluck at those limits. Wait for them, or split so large a potluck in two.

## What's proved, and what's only tested

These are proved of the server:
- **Plates.** A dish counts for a guest exactly when its list is finished, all that they avoid is absent or on the side, and something is left for them. They have a gap exactly when no dish in the course counts. They're told to check a course exactly when some of its dishes count, but none of those could be checked in full. The plates, the menu and the advice in a dish's form all follow those rules, from just the saved guests and dishes.
- **Contents.** Without "That's everything", contents never make a dish count for anyone, or take away a warning. If a dish only counts for a guest because of that tick, the menu names them, and they're sent the cook's list.
- **Suggestions.** Leaving an ingredient out is suggested exactly when it isn't essential, and doing so would close a gap and take the dish from nobody. Those that close the most gaps come first. If nothing has changed since, saving "Leave it out" or "Serve on the side" closes the gaps of just the guests that it names, and opens none.
- **Dishes with one name.** No two dishes at a potluck are given exactly the same label on a plate.
- **What I avoid.** A save removes and adds just the foods that the form says were removed and added, whatever another screen has saved since.
- **Starting from a saved dish.** A cook is only offered finished dishes from their own potlucks. They're sent the chosen dish's whole list, without "That's everything". Changing or removing a dish changes no other.
- **Who may do what.** Nobody can change another's restrictions or dish. Nor can they remove another's dish, except that the host can remove its cook or delete the potluck. Only the host can change a potluck or remove another guest. Accepting an invitation only seats someone who has the present link.
- **Who may see what.** An outsider gets one and the same refusal from every request that names a potluck. A guest who asks about one potluck learns nothing of any other, and no such request gives away its link, except to the host. Opening a link shows only the potluck's name, date and host, and whether it's over.

The proofs take the pantry's word for what each name means, and they trust sign-in and the store. Those about who may see or join a potluck cover only the requests that they name, so a new one isn't covered, and they say nothing of timing or of ids. No proof rules out a panic, or shows that a valid change is accepted.

The rest is only tested. That includes the pantry and the reading of names, such as whether a food in a restriction is ever dropped, and which dishes' names count as alike. It includes the whole page: what its forms send, how it draws replies and adds up totals, and what becomes of drafts and of changes from two screens. The page checks that a suggestion still holds, but misses a change in the moment before it's saved. Tests also cover the rules about dates and links, that no screen is sent an email address, and races, lost replies, crashes and a potluck at the limits.

The server also checks after every change that the host and every cook are guests, that every dish has a course, and that a link which ended with its date stays ended.

## Putting it online

Stet's pages are experimental. Anyone who can reach the site can sign up, and there's no admin.

For a hosting service, run `stet release --verify --target x86_64-linux-gnu` and then `stet deploy docker`, which adds a Dockerfile and out/backup. Ship everything in out/, and give it these settings. `stet doc DEPLOY BACKUPS` has the rest.
- HOST=0.0.0.0 serves other machines, and PORT is 8080 by default. HOSTS lists the names that people call it by, separated by commas, such as notes.example.com or a router's nas.lan or nas.fritz.box. The server refuses any other, apart from an address or a local name such as localhost.
- STET_BEHIND_PROXY=https says that a proxy in front of it handles TLS. With no proxy, as on a local network, set it to `none`. Passwords and cookies then travel unencrypted.
- DATA is the folder that it saves in, which has to be on a disk that lasts. After the first start, set DATA_THERE=1, so that it won't start empty if that disk is missing. Back it up with `out/backup --from FOLDER --to NEW_FOLDER`, and never with cp.
- SMTP is the mail relay's HOST:PORT, and SMTP_LOGIN is user:password@HOST if it needs a login. MAIL_FROM is the sender's address, and SITE_URL is where a mail's links lead.

## Working on it

Run `stet prove` for the proofs, and `stet test --scripts` for the tests, one of which needs Python 3. To try the built server, run `stet build && SMTP=log tmp/main`. Without SMTP it starts, but nobody can sign up.

NOTES.md has the rules, and AGENTS.md says where things go. In the code, start with src/meal.stet and src/changes.stet, which work out plates and suggestions. Then read src/state.stet and src/access.stet, which say who may do and see what. The page is in site/.

The page uses Stet's look, data_table, sortable, combobox, dialog, menus, tabs, toasts, drafts, avatar and icons. It leaves out tooltips, since a warning about food has to show on a phone, where nothing hovers. The offers use the combobox's keys but not its list, which would either cover the ingredients' field, or choose the first offer at Enter. The plates are hand-written SVG, since no part draws one.
