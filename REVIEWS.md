# Reviews

## 2027-01-08, at fe9f835

I tried the built server with a stranger, 120 dishes added at once, a kill and a restart, odd names and dates, and about 130 pairs of a restriction and an ingredient. In scenes, some of them in Chromium, I tried the offers, corrections, drafts, two screens, slow and lost replies, and the cards. No proved rule failed, and nobody saw or changed what wasn't theirs. With 100 guests and 4,000 suggestions, the server answered in 0.4 s. I didn't time the page at that size.

### Bugs, worst first

**1. Two screens lose an allergy, and the question points at the wrong food.**
- Input: Cy has saved dairy. On her laptop she ticks sesame, and leaves without saving. On her phone she ticks peanuts, and saves. Later she opens "What I avoid" on the laptop, where her draft comes back, and presses Save.
- Right: she keeps both, or is told that saving would remove peanuts, as a cook is told of an entry. No owner would have an allergy go without its being named.
- Seen: "This changed while you were editing", with the box for **Alcohol** marked in red. Peanuts is unticked and unmarked. "Keep mine" and Save leave dairy and sesame, and a dish of rice and peanuts then fills her Main with no warning. "Use theirs" loses the sesame.

**2. Entering a name that's already listed adds another food.**
- Input: in a dish of potatoes and lemon, type "lemon" again and press Enter, as the hint says to. A recipe often names a food twice.
- Right: the list stays as it is, as it does for "salt", or the cook is told that it's there.
- Seen: "lemon curd" is added and saved, and a guest who avoids dairy has a gap. Likewise "butter" adds butternut, "chicken" fried chicken, and "rice" rice milk. In "What I avoid", "onions" adds fried onions.

**3. Everyday ingredients are taken for meat or an allergen, and the cook can't put that right.**
- Input: Cy is vegetarian, and a finished Main is rice and "minced garlic".
- Right: it counts for her, at worst as one to check. NOTES.md says that a food isn't what it only sounds like. Its rule for the ends of unknown words allows this answer, but no owner would call garlic pork.
- Seen: she has a gap, the cook is advised to leave the garlic out, and the card says "May contain meat and pork". Likewise "collard greens" may contain pork, "goat cheese" gluten, and "nutritional yeast" peanuts and tree nuts. All four stay so with contents and "That's everything", as in minced garlic (garlic).

**4. A guest who avoids beans is given soybeans.**
- Input: Bo avoids "beans", and a finished Main is rice and "soybeans".
- Right: a gap, as he has for "soy beans", "soya beans" and "edamame". Avoiding a food rules out its kinds.
- Seen: his Main is filled, with nothing to check.

**5. A slow offer drops what was entered for an ingredient that it also has.**
- Input: Bo chooses the ticket's Potato salad, and the reply takes 15 s. Meanwhile he enters mayonnaise, with the entries peanut oil and eggs, and peanuts, not on the side.
- Right: he keeps those, or is told. NOTES.md says that an ingredient that's entered meanwhile is kept.
- Seen: the peanut oil goes, and the peanuts move to the side, with no message. Once he finishes and adds the dish, it's on the plate of Cy, who avoids peanuts, as one to check.

**6. The menu asks for the opposite of a diet.**
- Input: Cy enters "vegan", as the form's hint suggests, and Di "gluten-free". A course has no dish.
- Right: it asks for a vegan, gluten-free dish, or for one without the foods that those rule out.
- Seen: "A dish without vegan or gluten-free would fix that." Cy's plate says "Avoids vegan."

### For the owner to decide

README.md or NOTES.md allows each of these, and each could hurt someone. I saw them all. An earlier ticket kept most of them as built.
- Products with plain-sounding names pass as checked: "scampi", "calamari" and "crab flakes" for gluten, "mince meat" for tree nuts, and "fruit sweets" for a vegetarian. So do "vinegar" for gluten, and "vegetable oil" for peanuts or sesame.
- A guest who avoids tahini is given sesame as checked, and one who avoids tofu is given edamame.
- A ticked list is believed even if it leaves out the main thing. Ham (salt) feeds a guest who avoids pork, and satay (water) one who avoids peanuts.
- Salt, with peanuts on the side, fills a course for a guest who avoids peanuts.
- A guest who has left can join again by the same link, and read what everyone avoids.
- The server doesn't check that a suggestion still holds. If a guest changes their list just after the page has checked, the dish is changed and their gap stays.

## 2027-01-08, at 39a3c73

I looked where the review above didn't. In scenes, many of them in Chromium, I tried joining, an ended session on a shared device, the host's screens, a time zone, pasted recipes, text that's typed but not entered, a dropped connection, seven ways for two screens to change a dish, and about 80 more pairs of a restriction and an ingredient. On the built server I tried printing, markup in names, an upgrade from 004fefb, a second server on the same data, and a data file that's cut short or missing. No proved rule failed. With 100 guests and 100 dishes, each of the plates, menu, guests and cards loaded within 2 s in Chromium, even with 4,000 suggestions. I didn't try a backup, Docker or real mail.

### Bugs, worst first

**1. Typing an allergy and then ticking its box saves neither.**
- Input: in "What I avoid", Bo types "sesame" under "Anything else". Before pressing Enter he notices the empty box for Sesame, clicks or taps it, and presses Save.
- Right: he avoids sesame, since he has said so twice. Either step alone saves it.
- Seen: the text goes, and the box is still empty. "Your list is saved", with nothing in it. A dish of rice and sesame fills his Main with no warning, and there's "a plate for everyone".

**2. A plate doesn't say which of two dishes with one name is safe.**
- Input: Cy avoids peanuts. Bo brings Potato salad with peanuts, and Ann brings Potato salad without, both as Mains. Starting from a friend's dish gives just such a pair.
- Right: her plate says that Ann's is the one to take. People choose what to eat by it.
- Seen: her row in the guest list says just "Potato salad". Her full plate has "Potato salad" ticked, and "Potato salad" struck out with "Has peanuts." Neither names a cook, so she has to work it out from the menu or the cards.

**3. Part of a restriction is dropped, and the rest is called understood.**
- Input: Cy avoids "vegan no oil", "oil-free vegan" or "salt oil sugar". A finished Main is rice and olive oil.
- Right: a gap, as she has for "vegan (no oil)", or at least a course to check. NOTES.md says that things with only spaces between them are read a word at a time, and that a restriction that isn't understood makes a dish one to check.
- Seen: her Main is filled, with nothing to check. Her form gives no warning for "vegan no oil" either.

**4. Foods that the app calls plain are given meat or an allergen that they don't have.**
- Input: Cy is pescatarian, and a finished Main is rice and "tuna steak".
- Right: it fills her Main. NOTES.md says that a food isn't what it only sounds like. Unlike bug 3 in the review above, these names have no unknown word, and are treated as checked.
- Seen: she has a gap, the cook is advised to leave the tuna out, and the card says "May contain fish and meat". Likewise "crab meat" and "beef mince" may contain pork, "buckwheat flour" gluten, and "cashew nuts" peanuts, and each leaves a guest a gap. Contents and "That's everything" clear none of them.

**5. After a dropped connection, the form goes on saying that a dish feeds everyone.**
- Input: Cy avoids peanuts, and Bo is changing his finished dish of rice. His connection drops for 20 s, in which he adds peanuts and salt.
- Right: once it's back, the form says that Cy avoids the peanuts. The plates catch up by themselves in that case.
- Seen: five minutes later it still says "It feeds 2 of 2 guests", with nothing beside the peanuts. A notice says only that the server can't be reached, and dismissing it changes nothing. Likewise "penuts", entered in "What I avoid" while offline, doesn't get its warning about spelling when the connection is back.

**6. An unsaved dish can't be found once the course that it was begun in is removed.**
- Input: Bo presses "Add a dish" under Starter, types a dish, changes its course to Main, and goes to his potlucks without saving. Ann removes Starter, which has no dishes.
- Right: it comes back marked as unsaved, as NOTES.md says, or he's shown what he typed.
- Seen: "Add a dish" gives an empty form in every course, and neither his potlucks nor the menu mentions it. Only the old form's address brings it back, and nothing links to that.

### For the owner to decide

I saw each of these. The first three could hurt someone, and README.md or NOTES.md allows them.
- Parmesan passes as checked for a vegetarian, though it's made with animal rennet.
- Two foods with only a space between them may be read as one, even in the plural. So a guest who enters "oysters mushrooms" is given oysters as checked, and one who enters "oats milk" is given milk.
- Erasing the last ingredient with Backspace and typing another counts as correcting its name. So dressing (peanut oil, lime) was saved as carrots (peanut oil, lime).
- A pasted list is split at every comma, even in brackets, which is how the menu itself writes contents. "Satay sauce (peanuts, coconut milk, lime)" is saved as three ingredients, and "1 onion, chopped" as two.
- The "Menu" tab does nothing in a dish's form, and nor does "Plates" on a full plate.
