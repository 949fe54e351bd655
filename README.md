# Treiglo

A Welsh mutation drill for a community paper's volunteers, which works out whether a mistake came from the trigger or from the word's first letter.

The editor enters triggers with their letter changes, and a vocabulary with its exceptions. A volunteer who slips on *dy + cath* is next asked something like *dy + pen* or *ei + cath*, and whichever swap puts her right shows the cause. She sees a grid of her weak triggers and letters, and can practise any of them by itself. Editors see everyone's.

## Starting it
    ADMIN_EMAIL=you@example.com ADMIN_PASSWORD=a-long-password stet run --watch

Open http://127.0.0.1:8081 and sign in. Enter your own triggers and words, or press "Load the starter set". Anyone can join as a volunteer, with a mailed code, which `stet run` prints. The admin appoints editors under People, and admins can demote or disable each other. The server also starts with no settings, but then has no editor.

To check it, run `stet prove --thorough` and `stet test --thorough --scripts`. The tests and `--watch` need Node 22.15 or later.

share/ has the Welsh and the reasoning, so start at phrases.stet and rounds.stet. src/ is the server, with its rules in state.stet and access.stet, and site/ is the page.

## What's proved
- No call changes or removes a mark, or adds one in someone else's name. A call adds at most one to a round, for the phrase that was being asked.
- Only an editor or an admin changes the triggers or the vocabulary.
- The follow-up that's chosen comes only after a slip, and changes either its trigger or its word, never both. None is chosen after a third phrase. That saved rounds contrast in this way is checked on every call.
- A first slip gets a follow-up if any other phrase was found with its trigger or its word. Finding those is only tested.
- When a phrase is built, a listed exception beats "never mutates", and both beat the trigger's letter changes.
- A word that begins with ch, dd, ff, ng, ll, ph, rh or th has that pair as its first letter. Exceptions aside, a trigger that doesn't change that letter leaves the word alone.
- One slip alone is never put down to a trigger or a letter. If she gets a follow-up right, the cause is never a trigger or a letter that the follow-up kept. Which trigger or letter is then named is only tested.
- A query can open a saved round only through one function, which opens it only for its volunteer or an editor. That each query passes it the real caller is only tested.

## What's only tested
Everything else, including how a mutated word is spelt, how an answer is judged, the weak spots, the grid's figures and every screen. Made-up learners, each with one gap in her knowledge, are put through the starter set to see that their slips are traced to that gap. Other tests cover stale screens, simultaneous answers, lost replies, crashes, and strangers who call the server.

## Stet's parts
Every table is extra/data_table, and the menus, tabs, questions, toasts and tooltips are Stet's widgets. It leaves out combobox, since the choices are few enough for a menu or five checkboxes, and shortcuts, since Enter alone runs the drill.

## Putting it online
Stet's pages are experimental, and `stet doc KNOWN.pages` lists their known bugs.

For a hosting service, run `stet release --verify --target x86_64-linux-gnu` and then `stet deploy docker`, which adds a Dockerfile and out/backup. Ship everything in out/, and give it these settings. `stet doc DEPLOY BACKUPS` has the rest.
- HOST=0.0.0.0 serves other machines, and PORT is 8080 by default. HOSTS lists the names that people call it by, separated by commas, such as notes.example.com or a router's nas.lan or nas.fritz.box. The server refuses any other, apart from an address or a local name such as localhost.
- STET_BEHIND_PROXY=https says that a proxy in front of it handles TLS. With no proxy, as on a local network, set it to `none`. Passwords and cookies then travel unencrypted.
- DATA is the folder that it saves in, which has to be on a disk that lasts. After the first start, set DATA_THERE=1, so that it won't start empty if that disk is missing. Back it up with `out/backup --from FOLDER --to NEW_FOLDER`, and never with cp.
- ADMIN_EMAIL and ADMIN_PASSWORD add an admin. Use an address that's yours, since its mail can reset the password. If no admin can sign in, a new address adds another.
- SMTP is the mail relay's HOST:PORT, and SMTP_LOGIN is user:password@HOST if it needs a login. MAIL_FROM is the sender's address, and SITE_URL is where a mail's links lead.
