# Reviews

## 2027-01-08, at fe9f835

I tried the built server with a stranger, 120 dishes added at once, a kill and a restart, odd names and dates, and about 130 pairs of a restriction and an ingredient. In scenes, some of them in Chromium, I tried the offers, corrections, drafts, two screens, slow and lost replies, and the cards. No proved rule failed, and nobody saw or changed what wasn't theirs. With 100 guests and 4,000 suggestions, the server answered in 0.4 s. I didn't time the page at that size.

### Bugs, worst first

**1. Two screens lose an allergy, and the question points at the wrong food.**
- Input: Cy has saved dairy. On her laptop she ticks sesame, and leaves without saving. On her phone she ticks peanuts, and saves. Later she opens "What I avoid" on the laptop, where her draft comes back, and presses Save.
- Right: she keeps both, or is told that saving would remove peanuts, as a cook is told of an entry. No owner would have an allergy go without its being named.
- Seen: "This changed while you were editing", with the box for **Alcohol** marked in red. Peanuts is unticked and unmarked. "Keep mine" and Save leave dairy and sesame, and a dish of rice and peanuts then fills her Main with no warning. "Use theirs" loses the sesame.

**2. Entering a name that's already listed adds another food.**
- Input: in a dish of potatoes and lemon, type "lemon" again and press Enter, as the hint says to. A recipe often names a food twice.
- Right: the list stays as it is, as it does for "salt", or the cook is told that it's there.
- Seen: "lemon curd" is added and saved, and a guest who avoids dairy has a gap. Likewise "butter" adds butternut, "chicken" fried chicken, and "rice" rice milk. In "What I avoid", "onions" adds fried onions.

**3. Everyday ingredients are taken for meat or an allergen, and the cook can't put that right.**
- Input: Cy is vegetarian, and a finished Main is rice and "minced garlic".
- Right: it counts for her, at worst as one to check. NOTES.md says that a food isn't what it only sounds like. Its rule for the ends of unknown words allows this answer, but no owner would call garlic pork.
- Seen: she has a gap, the cook is advised to leave the garlic out, and the card says "May contain meat and pork". Likewise "collard greens" may contain pork, "goat cheese" gluten, and "nutritional yeast" peanuts and tree nuts. All four stay so with contents and "That's everything", as in minced garlic (garlic).

**4. A guest who avoids beans is given soybeans.**
- Input: Bo avoids "beans", and a finished Main is rice and "soybeans".
- Right: a gap, as he has for "soy beans", "soya beans" and "edamame". Avoiding a food rules out its kinds.
- Seen: his Main is filled, with nothing to check.

**5. A slow offer drops what was entered for an ingredient that it also has.**
- Input: Bo chooses the ticket's Potato salad, and the reply takes 15 s. Meanwhile he enters mayonnaise, with the entries peanut oil and eggs, and peanuts, not on the side.
- Right: he keeps those, or is told. NOTES.md says that an ingredient that's entered meanwhile is kept.
- Seen: the peanut oil goes, and the peanuts move to the side, with no message. Once he finishes and adds the dish, it's on the plate of Cy, who avoids peanuts, as one to check.

**6. The menu asks for the opposite of a diet.**
- Input: Cy enters "vegan", as the form's hint suggests, and Di "gluten-free". A course has no dish.
- Right: it asks for a vegan, gluten-free dish, or for one without the foods that those rule out.
- Seen: "A dish without vegan or gluten-free would fix that." Cy's plate says "Avoids vegan."

### For the owner to decide

README.md or NOTES.md allows each of these, and each could hurt someone. I saw them all. An earlier ticket kept most of them as built.
- Products with plain-sounding names pass as checked: "scampi", "calamari" and "crab flakes" for gluten, "mince meat" for tree nuts, and "fruit sweets" for a vegetarian. So do "vinegar" for gluten, and "vegetable oil" for peanuts or sesame.
- A guest who avoids tahini is given sesame as checked, and one who avoids tofu is given edamame.
- A ticked list is believed even if it leaves out the main thing. Ham (salt) feeds a guest who avoids pork, and satay (water) one who avoids peanuts.
- Salt, with peanuts on the side, fills a course for a guest who avoids peanuts.
- A guest who has left can join again by the same link, and read what everyone avoids.
- The server doesn't check that a suggestion still holds. If a guest changes their list just after the page has checked, the dish is changed and their gap stays.
