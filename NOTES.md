# Notes

There's no open question about the spec.

## Rules that must always hold
Who may do what:
- Nobody gets an account unless an editor or admin invited her, or the server's settings name her as admin.
- A visitor sees nothing until they sign in.
- A volunteer practises, reads the triggers and the vocabulary, and sees her own grid. She never sees anyone else's marks.
- An editor can do all that, sees everyone's grid, and invites or disables volunteers. Only an editor changes the triggers or the vocabulary.
- An admin is an editor who also gives out roles.

Phrases and marks:
- A follow-up changes either the trigger or the word of the phrase that she has just slipped on, never both.
- A listed exception beats the trigger's letter changes.
- Ch, dd, ff, ng, ll, ph, rh and th are single letters, so a change to c never touches *chwaer*.
- A mark's right or wrong fits what she typed.
- A mark, once earned, is never changed or removed, whatever an editor does later. It's always shown and counted under the trigger's Welsh and English as they were when she earned it.
- Nobody earns a mark in someone else's name, and one answer never earns two marks.
- Until a round is over, its right answers are never shown, and its marks' types are never shown or counted, even for an editor. They could give away the follow-up.

Weak spots and types:
- Only phrases that mutate can clear a weak spot that has a missed mutation behind it. That's one that she missed with its trigger or letter, even in a follow-up, in any round that has blamed it since it became weak. A slip on an exception isn't one.
- Someone who slips only after one trigger, or only on one letter, is never told that a type is weak. Here a trigger stays one however often it's rewritten, or removed and entered again with the Welsh and English that it last had, capitals aside, even by loading the starter set. Any other two count as one only for slips whose Welsh and English were exactly the same. That covers one that's rewritten to read like a removed one, and one that was removed before the server began to remember removals.
- No weak spot is lost or cleared by being shown inside a type.

Screens:
- When a round ends, she can see its headline and "Next phrase" without scrolling, clear of the top bar and a phone's menu. The button stays at the window's foot while she scrolls through any phrases that don't fit.
- A square's list never has an answer that the square doesn't count, and opening it changes no mark, weak spot or figure.

## Other rules
The course:
- A trigger goes only before the kinds of word that are ticked, and any word that lists an exception for it. Removing a trigger removes those exceptions.
- A word has to begin with a letter of the Welsh alphabet. Two words, or two triggers, may be spelt alike only if their English differs, capitals aside.
- A word that a change would drop altogether, such as *g*, is left alone and counts as an exception. An exception that lists the form which the word would take anyway, as *yr wyddor* does, counts as a regular phrase.
- Invisible characters are dropped from the course and from answers as they're saved, and ligatures are spelt out.
- The starter set loads only while there are no triggers. A word that's already there keeps its details, and gains the set's exceptions if it's of the same kind.

A round:
- About two rounds in five open with a weak spot, which may be a type or be inside one. Words from her last four rounds are rested.
- Capitals, accents and spare spaces don't matter in an answer. One that's misspelt after the first letter is sent back unmarked, unless an exception changes that part. An extra consonant straight after the first letter, as in *ghath*, is taken for a wrong mutation, unless it doubles the second letter. "I don't know" is a slip. She may type the trigger too, unless that spells the unchanged word, as with *y* before *Y Bala*.
- A round has three phrases at most. The third changes the half that the second kept, and is asked only if it tests something.
- A first follow-up that tests nothing, such as another word with the same first letter, is asked only if there's no better one, and nothing is blamed. If there's none at all, the round ends.
- Three slips in a round blame both the trigger and the letter that she missed twice. A slip on an exception never blames its letter.
- A question that an editor changes or removes before it's answered is withdrawn, and earns no mark. It comes back if the change is undone, so its round is over only once she goes on. Its answers are then among her latest slips.
- A phrase's explanation names its type. A slip's also says if she left the word unchanged, or typed what one of the types makes of it, compared as an answer is.

Weak spots and types:
- A trigger or a letter is weak from when a round blames it until she gets three phrases with it right at the first try. Being blamed again starts the count again, and exceptions never count toward it. Once cleared, it starts afresh.
- A mark's type comes from its own letter change, as it was when she earned it. Soft is p→b, t→d, c→g, b→f, d→dd, g drops, m→f, ll→l and rh→r. Nasal is p→mh, t→nh, c→ngh, b→m, d→n and g→ng. Aspirate is p→ph, t→th and c→ch. H is an h before a, e, i, o, u, w or y, and is called the "h mutation". Exceptions, unchanged words and other changes have no type.
- A type becomes weak when a round ends with four or more slips of it since her last right answer of it, follow-ups included, and they have two triggers and two first letters among them. Three phrases of it, right at the first try, clear it, and any slip of it starts that count again.
- A weak trigger, letter or type isn't listed while the course has no phrase that would count toward clearing it.
- Her list has the weak types first: soft, nasal, aspirate, h. A weak trigger or letter is shown inside a listed type if it has missed mutations behind it, and all are of that type. Pressing it there practises it, and it tints its heading in a grid like any other.
- A round's headline names a type if its slips are all of that type, she got none of the type right in it, and the type is weak when it ends, listed or not. The round keeps that headline for good, and blames its trigger or letter as well.
- Above a grid, a list of weak spots shows its first four entries until "Show all" is pressed. That includes the team's shared ones, but not a person's line on the Team screen.

Grids:
- A grid counts follow-ups too, has a column of its own for exceptions, and rounds percentages down.
- Any change to a trigger's Welsh or English, even of a capital, starts a new row and a new weak spot, and changing it back resumes the old ones. Changing only its letter changes or kinds keeps them. A removed trigger keeps its row, and one that's entered again starts a fresh row and weak spot.
- Each grid has a table of the types that have marks in its period. A slip there is left unchanged, another type, or other, which includes "I don't know".
- A period goes by when a round's first phrase was answered, and limits only the grid, a square's list, the four figures above the grid and the table of types.
- On one person's grid, a trigger's square under a letter or under Exceptions opens a list of the answers that it counts. Totals, empty squares and the team's grid don't open.
- The list is headed with the trigger, the column and the score. It has the latest ten answers, newest first, and says so if there are more. Each is shown as under Latest slips, with when she gave it and no headline. One whose round isn't over has only the question, what she wrote and when.
- One list is open at a time, below the grid. It comes into view and takes the focus whenever its square is pressed. Close or Escape goes back to the square. It also closes if the period leaves the square empty, and stays closed when the square comes back.
- The Team screen lists every account, including editors and people who have been invited or disabled. Its lines and shared weak spots have the types, and omit what's inside them. Its grid tints a trigger or a letter that two people are weak at, inside a type or not.

Layout:
- Any trigger, word, English or answer wraps inside its card, in the middle of a word if need be, and never widens the page.
- In a window 360 pixels wide or more, every grid has room for at least two columns of squares beside the triggers, and scrolls sideways for the rest. A long trigger wraps there, and is never cut short.
