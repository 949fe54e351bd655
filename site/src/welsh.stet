// Draws Welsh, with what has mutated picked out.
import ../../share/course { LetterChange }
import ../../share/phrases { Phrase }

pub view PhraseText(phrase: Phrase) {
  // Where a letter has been dropped, this marks the one that it has left in front.
  live changed = if phrase.basis is :changed(to) {
    Text(phrase.answer.first_chars(max(1, to.size)))
  } else {
    ""
  }

  <span class="welsh" lang="cy">
    "{phrase.lead} "
    if not @changed.is_empty() { <mark>{@changed}</mark> }
    {phrase.answer.trim_prefix(@changed)}
  </span>
}

pub view LetterChanges(changes: [LetterChange]) {
  <ul class="changes">
    for change in changes {
      <li>
        {change.from.name}
        if change.to.is_empty() {
          " drops"
        } else if change.to != change.from.name {
          " → " <b>{change.to}</b>
        }
        if change.lead is some(lead) {
          if change.to.is_empty() {
            <small lang="cy">" ({lead}"</small> <small>" only before a vowel)"</small>
          } else {
            <small lang="cy">" ({lead})"</small>
          }
        }
      </li>
    }
  </ul>
}

// Phrases that the drill can ask, each with its English.
pub view PhraseList(title: Str, phrases: [Phrase], empty: Str) {
  <div class="stack">
    <h2>{title}</h2>
    if phrases.is_empty() { <p class="empty">{empty}</p> }
    <ul class="list phrases">
      for i, phrase in phrases key i {
        <li>
          <PhraseText phrase={phrase}/>
          if phrase.basis is :exception { <span class="badge">"exception"</span> }
          <small class="end muted">"{phrase.trigger.meaning} + {phrase.word.meaning}"</small>
        </li>
      }
    </ul>
  </div>
}
