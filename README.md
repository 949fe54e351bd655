# Treiglo

A Welsh mutation drill for a community paper's volunteers, which works out whether a mistake came from the trigger or from the word's first letter.

The editor enters triggers with their letter changes, and a vocabulary with its exceptions. A volunteer who slips on *dy + cath* is next asked something like *dy + pen* or *ei + cath*, and whichever swap puts her right shows the cause. If she keeps missing a whole type of mutation, such as the aspirate, she's told that. She sees a grid of her triggers and letters with a table of types, can press a square to see the answers behind it, and can practise any weak spot by itself. Editors see everyone's.

## Starting it
    ADMIN_EMAIL=you@example.com ADMIN_PASSWORD=a-long-password stet run --watch

Open http://127.0.0.1:8081 and sign in. Enter your own triggers and words, or press "Load the starter set". Joining is by invitation only: editors invite volunteers under People, and each chooses a password by a mailed link, which `stet run` prints. The admin appoints editors on the same screen, and admins can demote or disable each other. The server also starts with no settings, but nobody can get an account until it has an admin.

The starter set follows the standard grammar, but no Welsh speaker has read it. Where a change drops a word's first letter, its spelling of the trigger is used only if what's left begins with a vowel other than an unaccented w. That gives *yr orsaf* and *yr ŵyl*, but *y radd* and *y wers*. Spelling can't settle every word, so one such as *yr wyddor* needs an exception: give *gwyddor* one for *y*, with the form *wyddor* and the trigger spelt *yr*.

To check it, run `stet prove --thorough` and `stet test --thorough --scripts`. The tests and `--watch` need Node 22.15 or later, and the tests of layout need Chromium.

share/ has the Welsh and the reasoning, so start at phrases.stet, rounds.stet and mutations.stet. src/ is the server, with its rules in state.stet and access.stet, and site/ is the page.

## Limits
- A weak spot can clear on phrases unlike the one that she missed, as *dy law* does for *y llaw*.
- A rewritten trigger keeps its exceptions, so a different word should be entered as a new trigger.
- A word that begins with a vowel w, such as *ŵyres*, needs exceptions to get *yr* and *ac*.
- A word can't be entered as resisting just one type of mutation. So the starter set's *gêm* never mutates, and has *ngêm* as an exception after *fy*. *Fy ngêm* is marked right, but it's explained and counted as an exception, and not as the nasal mutation. A course that was loaded with *fy gêm* needs an editor to add that exception.
- Practice has no daily limit, apart from Stet's own of 100,000 saves for an account.

## What's proved
The proofs are about calls that finish, and trust Stet's store. They don't cover rounds that an earlier version saved. A rule about her weak spots, grid or types is proved for the rounds that it's given. Fetching those rounds, showing the result, and the whole Team screen are only tested.

Phrases:
- A phrase holds the trigger and the word that its answer was worked out from. An exception's spelling of the trigger is used.
- In a regular phrase, a letter change's spelling of the trigger is used, as in *yng*. If the change drops the letter, it's used before a, e, i, o, u or y, and not before a consonant or w. Before an accented letter, that's only tested.
- A listed exception beats "never mutates", and both beat the trigger's letter changes. A listed form that the word would take anyway doesn't make the phrase an exception, and any other does. No phrase's answer is empty.
- A word that begins with ch, dd, ff, ng, ll, ph, rh or th has that pair as its first letter. Exceptions aside, a trigger that doesn't change a word's first letter leaves it alone.
- A change replaces the whole first letter, keeps the rest of the word, and passes a capital on, unless it would leave no word at all. A first letter that has an accent, or that passes its capital to one that has, is only tested.

Marks:
- Only the phrase's answer is right, typed by itself or after its trigger. A blank answer is a slip, and so is the unchanged word where it should have changed. Capitals, accents and spare spaces are ignored. Ignoring them without hiding a mutation is only tested.
- Her answer is accepted exactly when its question is waiting, is still in the course, and the answer isn't misspelt. What counts as misspelt is only tested.
- What she typed is saved with the mark, tidied, and no call saves a mark whose right or wrong doesn't fit that text.
- No call changes or removes a mark, or adds one in someone else's name. A call adds at most one to a round, for the phrase that was being asked.

Follow-ups:
- In every saved round, a follow-up comes only after a slip, and changes either its trigger or its word, never both. A third phrase changes the half that the second kept and always tests something, and there's no fourth.
- After an answer, she gets a follow-up if the course has any phrase that fits those rules, and none in the course is rated as more telling.
- After a missed mutation, the best rating goes to a word that mutates another letter, or a trigger that asks for the same change, and the worst to an exception or a word that's left alone. Some of the ratings after other slips are only tested.

Causes and weak spots:
- A round blames a trigger or a letter exactly when its marks point at it, as src/evidence.stet defines. Roughly, she never got it right in that round, and either missed it twice or was put right when it was swapped. One slip alone blames neither, and nor does a round with a follow-up that tested nothing.
- If she misses every mutation after one trigger, and gets the other triggers right, nothing else is blamed. The same goes for missing every mutation of one letter, and getting the rest right. Her gap is blamed whenever her first follow-up tested something, unless the round opened with an exception. This doesn't cover someone who misses them only some of the time.
- Someone who slips only on exceptions has nothing blamed. If the cause is an exception, the word that's named is one.
- A trigger or a letter is weak from when a round blames it until she gets three phrases that test it right at the first try. Being blamed again restarts that count. It's listed exactly while it's weak and the course can still test it. A round counts only for or against the triggers that it asked, with the Welsh and English that they had then. A trigger that's removed and entered again starts afresh, here and in the grid. Counting a weak spot's slips, and showing those with the most first, are only tested.
- Once a round has blamed a trigger or a letter, and she missed a mutation with it anywhere in that round, it stays weak until she has got three of its mutations right at the first try, whatever else she does.

The grid:
- The grid counts each mark exactly once, if its round's first answer was in the period. The mark goes under its letter or under Exceptions, in the row for its trigger as that was written when she earned it. Every square and total has the right numbers. Where a period begins, the percentages, the order of the rows, and the figures for slips from a trigger or a letter are only tested.
- A square's list has that square's score for the period, and just the latest ten of the marks that it counts, newest first. A mark comes with its finished phrase exactly when its round is over. Asking for the square that was pressed, and closing its list, are only tested.

Types of mutation:
- A phrase has a type exactly when its own letter change is in the editor's pattern for that type: Soft, Nasal, Aspirate or "H before vowels". Exceptions and unchanged words have none.
- A type becomes weak exactly when a round ends with four or more slips of it since her last right answer of it, with two triggers and two first letters among them. Two slips have the same trigger if its Welsh and English were the same, or both marks trace it to one that the editor once entered. The type stays weak until she gets three of it right at the first try with no slip of it in between, and is listed exactly while the course has a phrase of it. A round that isn't over counts for nothing. The order of the types is only tested.
- Someone who slips only on one letter never has a weak type. Nor does someone who slips only after one trigger, however it's rewritten, or removed and entered again, as long as her marks trace it to its first entry. Each new mark has what the server has traced its trigger to. Doing that tracing, as triggers are removed and entered, is only tested.
- Every trigger or letter that's listed as weak is either by itself or inside a type, with the same count toward clearing. It's inside a listed type exactly when it has missed mutations in the rounds that have blamed it since it became weak, and all are of that type.
- A round's headline names a type exactly when its slips are all of that type, she got none of it right there, and the type is weak when the round ends. That the round keeps its headline after later rounds is only tested.
- The table has a row for just the types that have marks in the period's finished rounds. A row counts just those marks, and each slip is in one of its three columns. A right answer or "I don't know" is never called unchanged or another type. Telling which of those any other slip was is only tested.

Who may do what:
- A call to join is always refused, before a code is mailed or an account is added. That only an editor or an admin can invite is only tested.
- Only an editor or an admin changes the triggers or the vocabulary.
- A query can open a saved round only through one function, which opens it only for its volunteer or an editor. That each query passes it the real caller is only tested.

## What's checked on every call
An exception's trigger exists, a removed trigger is remembered until it's entered again, and only an editor sets someone else's name. A call that broke one of those rules would save nothing. A round's headline and explanations are only worked out once it's over.

## What's only tested
Everything else, including fetching the course and a volunteer's rounds from the store, choosing a round's first phrase, keeping the answers and their types back until a round is over, the Team screen's scores and weak spots, and every screen. Made-up learners, each with one gap in her knowledge, are put through the starter set and through generated courses. Generated runs of rewriting, removing and entering triggers are compared with a model. Scenes are played twice, changing only one volunteer's answer or weak spot, to see that no reply to another volunteer or a visitor differs. Other tests cover stale screens, simultaneous answers, lost replies, crashes, and strangers who call the server. test/many_marks.mjs opens the Team screen on the built server, with more marks than a request could hold, and then one volunteer's squares. The tests of what fits on a screen, most of them in src/layout.tests, run in Chromium with the longest text that the forms accept. None has run on a real phone.

## Stet's parts
Every table is extra/data_table, and the menus, tabs, questions, toasts and tooltips are Stet's widgets. It leaves out combobox, since the choices are few enough for a menu or five checkboxes, and shortcuts, since Enter alone runs the drill. A square's list isn't a dialog, since the period and the other squares have to stay in reach, and the squares are plain buttons, since data_table's cell cursor is for selecting and editing.

## Putting it online
Stet's pages are experimental, and `stet doc KNOWN.pages` lists their known bugs.

For a hosting service, run `stet release --verify --target x86_64-linux-gnu` and then `stet deploy docker`, which adds a Dockerfile and out/backup. Ship everything in out/, and give it these settings. `stet doc DEPLOY BACKUPS` has the rest.
- HOST=0.0.0.0 serves other machines, and PORT is 8080 by default. HOSTS lists the names that people call it by, separated by commas, such as notes.example.com or a router's nas.lan or nas.fritz.box. The server refuses any other, apart from an address or a local name such as localhost.
- STET_BEHIND_PROXY=https says that a proxy in front of it handles TLS. With no proxy, as on a local network, set it to `none`. Passwords and cookies then travel unencrypted.
- DATA is the folder that it saves in, which has to be on a disk that lasts. After the first start, set DATA_THERE=1, so that it won't start empty if that disk is missing. Back it up with `out/backup --from FOLDER --to NEW_FOLDER`, and never with cp.
- ADMIN_EMAIL and ADMIN_PASSWORD add an admin. Use an address that's yours, since its mail can reset the password. If no admin can sign in, a new address adds another.
- SMTP is the mail relay's HOST:PORT, and SMTP_LOGIN is user:password@HOST if it needs a login. MAIL_FROM is the sender's address, and SITE_URL is where a mail's links lead. Invitations go by mail, so nobody new can join without a relay.
