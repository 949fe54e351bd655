# Notes

## Open questions
- **Does a slip on a follow-up get a follow-up of its own?** Here it gets one, which changes the part that the first one kept. A round then ends, so it has three phrases at most.
- **Who may join?** Anyone with an email address may, as a volunteer. To have editors invite everyone, change share/joining.stet.
- **May volunteers look up the triggers and the vocabulary?** Here they may, since this is practice and not an exam.

## Rules that must always hold
Who may do what:
- A visitor sees nothing until they sign in.
- A volunteer practises, reads the triggers and the vocabulary, and sees her own grid. She never sees anyone else's marks.
- An editor can do all that, sees everyone's grid, and invites or disables volunteers. Only an editor changes the triggers or the vocabulary.
- An admin is an editor who also gives out roles.

The drill:
- A follow-up changes either the trigger or the word of the phrase that she has just slipped on, never both.
- A listed exception beats the trigger's letter changes.
- Ch, dd, ff, ng, ll, ph, rh and th are single letters, so a change to c never touches *chwaer*.
- A mark, once earned, is never changed or removed, whatever an editor does later.
- Nobody earns a mark in someone else's name, and one answer never earns two marks.

## Other rules
