# Treiglo

Treiglo is a Welsh drill for a community paper's volunteers. In Welsh, a word's first letter can change after certain words, called triggers: *ci* (dog) becomes *dy gi* (your dog). That's a mutation. When a volunteer gets one wrong, Treiglo works out whether the trigger or the first letter caught her out.

The editor enters the triggers and a vocabulary, and the drill makes phrases from them. A volunteer who slips on *dy + cath* is next asked something like *dy + pen* or *ei + cath*, and whichever swap puts her right shows the cause. A phrase and its follow-ups make a round, and each answer earns a mark. If she keeps missing a whole type of mutation, such as the aspirate, she's told that. She sees her marks in a grid of triggers and letters, and can practise any weak spot by itself. Editors see everyone's grids.

## Trying it
Start the server from this folder. It saves what you enter in data/, and this example expects that to be new.

    ADMIN_EMAIL=admin@example.com ADMIN_PASSWORD=a-long-password stet run

1. Open http://127.0.0.1:8080, and sign in with that address and password.
2. Go to **Triggers**, and press **Add a trigger**. Type `dy` under Welsh and `your` under English, and tick **masculine nouns**. Press **Start from a pattern**, choose **Soft**, and press **Add trigger**.
3. Go to **Vocabulary**, and press **Add a word**. Type `ci` and `dog`, leave it as a masculine noun, and press **Add word**. Do the same for `pen` and `head`.
4. Go to **Practise**, and press **Start practising**. You're asked *dy + ci* or *dy + pen*. Slip on purpose by pressing **No change**. The follow-up has the other word, so press **No change** again.
5. The round is over, and shows the right phrases, *dy gi* and *dy ben*. Its headline gives the cause:

   > **It's the trigger “dy” (your)**
   >
   > You slipped after it with two different letters.

6. Go to **My grid**. Your weak spot is *dy (your)*, with "1 slip · 3 right to clear". Each square has your right answers out of those asked, and pressing one in *dy*'s row under a letter lists them.

   | Trigger | All | c | p |
   |-|-|-|-|
   | dy (your) | 0/2 | 0/1 | 0/1 |
   | All triggers | 0/2 | 0/1 | 0/1 |

If you had got the follow-up right, the headline would have blamed the first word's letter instead.

## Setting it up for a team
People join by invitation only. An editor invites a volunteer under People, in the account menu, and she chooses a password by a mailed link, which `stet run` prints. The admin appoints editors on the same screen, and admins can demote or disable each other. The server also starts with no settings, but nobody can get an account until it has an admin.

Instead of entering your own course, you can press "Load the starter set" on the Triggers screen. The set follows the standard grammar, but no Welsh speaker has read it.

A letter change can respell its trigger too, as in *yng Nghaerdydd*. Where the change drops the word's first letter, that spelling is used only if what's left begins with a vowel other than an unaccented w. That gives *yr orsaf* and *yr ŵyl*, but *y radd* and *y wers*. Spelling can't settle every word, so one such as *yr wyddor* needs an exception: give *gwyddor* one for *y*, with the form *wyddor* and the trigger spelt *yr*.

## Limits
- A weak spot can clear on phrases unlike the one that she missed, as *dy law* does for *y llaw*.
- A rewritten trigger keeps its exceptions, so a different word should be entered as a new trigger.
- A word that begins with a vowel w, such as *ŵyres*, needs exceptions to get *yr* and *ac*.
- A word can't be entered as resisting just one type of mutation. So the starter set's *gêm* never mutates, and has *ngêm* as an exception after *fy*. *Fy ngêm* is marked right, but it's explained and counted as an exception, and not as the nasal mutation. A course that was loaded with *fy gêm* needs an editor to add that exception.
- Practice has no daily limit, apart from Stet's own of 100,000 saves for an account.
- A grid draws only its first 1,000 rows, of which the totals would be the last. Each trigger that has been asked takes a row, and another each time it's rewritten or entered again.

## What's proved and what's only tested
A proof shows that a rule holds for every input, while a test only tries some. In short:
- **Proved:** an answer is marked by the course that the editor entered, and a mark never changes afterward. A follow-up swaps just one half of the phrase. What a round blames, what's listed as weak and what each square counts all follow from her marks, by the drill's rules. Only an editor changes the course.
- **Only tested:** fetching the right course and marks, everything that's drawn on a screen, and all of the Team screen.
- **Neither:** that the editor's Welsh is right. The drill teaches whatever is entered.

### Proved
The proofs are about calls that finish, and they trust Stet's store. They don't cover rounds that an earlier version saved. A rule about her weak spots, types or grid is proved for the rounds that the code is given.

- **Phrases.** A listed exception beats "never mutates", and both beat the trigger's letter changes. A pair such as ll or ch is one letter. Where no accent is involved, a change replaces just the first letter, passes its capital on, and respells the trigger as described above, unless it would leave no word at all. A word with no exception or change is left alone.
- **Marking.** Capitals, accents and spare spaces aside, only the phrase's answer is right, by itself or after its trigger. A blank is a slip, and so is the unchanged word where it should have changed. An answer is accepted exactly when its question is waiting and is still in the course, and it isn't judged to be misspelt.
- **Marks.** No call changes or removes a mark, or adds one in someone else's name. A call adds at most one to a round, for the phrase that was being asked, and its right or wrong fits what she typed.
- **Follow-ups.** One comes only after a slip, and changes either the trigger or the word. A third phrase follows the rule in NOTES.md, and there's no fourth. She gets a follow-up whenever the course has a phrase that fits, and none there is rated as more telling. After a missed mutation, the best are a word that mutates another letter and a trigger that asks for the same change. The worst are an exception and a word that's left alone.
- **Causes.** A round blames a trigger or a letter exactly when its marks point at it, as src/evidence.stet defines. Roughly, she never got it right in that round, and either missed it twice or was put right when it was swapped. One slip alone blames neither, and nor do slips that are all on exceptions.
- **A single gap.** If she misses every mutation of one trigger or one letter, and gets the rest right, nothing else is blamed. Her gap is blamed whenever her first follow-up tested something, unless the round opened with an exception. This doesn't cover someone who misses them only some of the time.
- **Weak spots and types.** These follow the rules in NOTES.md for a phrase's type, for becoming weak, being listed and clearing, for what goes inside a type, and for when a headline names one. Someone who slips only on one letter never has a weak type, and nor does someone whose slips are all traced to one trigger.
- **The grid.** Each of a period's marks is counted once, in its own square, and every total is right. A square's list has that square's score and its latest ten answers, and explains just those whose round is over. Each row in the table of types counts just that type's marks in finished rounds.
- **Access.** An account comes only from an invitation or the settings, and a call to join is always refused. Only an editor or an admin changes the course. A query can open a saved round only through one function, which opens it only for its volunteer or an editor.

### Checked on every call
An exception's trigger exists, a removed trigger is remembered until it's entered again, and only an editor sets someone else's name. A call that broke one of those rules would save nothing. A round's headline is only worked out once the round is over.

### Only tested
Everything else is only tested, including these jobs that the proofs rely on or leave out:
- Fetching the course and her rounds, passing on who is really asking, and letting only an editor or an admin invite people.
- Changing a letter that has an accent, or that leaves one at the front of the word.
- Deciding what's misspelt, and ignoring capitals, accents and spaces without hiding a mutation.
- Choosing a round's first phrase, and rating some follow-ups where the slip wasn't a missed mutation.
- Tracing a trigger as it's removed and entered again.
- Keeping answers and their types out of the drill and Latest slips until a round is over, and keeping a headline after later rounds.
- Counting a weak spot's slips, and putting those with the most first. The order of the types and of the grid's rows is only tested too.
- Finding where a period begins, the percentages, the figures for slips from a trigger or a letter, and which column of the table of types a slip goes in.
- The Team screen's scores and weak spots, and what every screen shows.

The tests put made-up learners through the starter set and generated courses, and compare runs of an editor's changes with a model. They play scenes twice, changing one volunteer's answer, to see that nobody else can tell. They also try stale screens, simultaneous answers, lost replies, crashes and strangers, and test/many_marks.mjs gives the built server more marks than a request could hold. Layout is measured in Chromium with the longest text that the forms accept, but never on a real phone.

## Working on it
share/ has the Welsh and the reasoning, so start at phrases.stet, rounds.stet and mutations.stet. src/ is the server, with its rules in state.stet and access.stet, and site/ is the page. The tests' shared helpers are in src/helpers/. NOTES.md has the rules in full, and AGENTS.md has advice for making a change.

To check it, run `stet prove --thorough` and `stet test --thorough --scripts`. `stet run --watch` serves it at http://127.0.0.1:8081, and follows your edits. The tests and `--watch` need Node 22.15 or later, and the tests of layout need Chromium.

## Stet's parts
Every table is extra/data_table, and the menus, tabs, questions, toasts and tooltips are Stet's widgets. It leaves out combobox, since the choices are few enough for a menu or five checkboxes, and shortcuts, since Enter alone runs the drill. A square's list isn't a dialog, since the period and the other squares have to stay in reach, and the squares are plain buttons, since data_table's cell cursor is for selecting and editing.

## Putting it online
Stet's pages are experimental, so try each new release before the team relies on it.

For a hosting service, run `stet release --verify --target x86_64-linux-gnu` and then `stet deploy docker`, which adds a Dockerfile and out/backup, and says what to do with them. Ship everything in out/, and give it these settings.
- HOST=0.0.0.0 serves other machines, and PORT is 8080 by default. HOSTS lists the names that people call it by, separated by commas, such as notes.example.com or a router's nas.lan or nas.fritz.box. The server refuses any other, apart from an address or a local name such as localhost.
- STET_BEHIND_PROXY=https says that a proxy in front of it handles TLS. With no proxy, as on a local network, set it to `none`. Passwords and cookies then travel unencrypted.
- DATA is the folder that it saves in, which has to be on a disk that lasts. After the first start, set DATA_THERE=1, so that it won't start empty if that disk is missing. Back it up with `out/backup --from FOLDER --to NEW_FOLDER`, and never with cp.
- ADMIN_EMAIL and ADMIN_PASSWORD add an admin. Use an address that's yours, since its mail can reset the password. If no admin can sign in, a new address adds another.
- SMTP is the mail relay's HOST:PORT, and SMTP_LOGIN is user:password@HOST if it needs a login. MAIL_FROM is the sender's address, and SITE_URL is where a mail's links lead. Invitations go by mail, so nobody new can join without a relay.
