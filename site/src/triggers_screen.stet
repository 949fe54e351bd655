// Every trigger, with its letter changes. Volunteers use this as their crib sheet.
import icons { Icon }
import ../../share/course { Kind }
import ../../share/patterns
import ../../src/account
import ../../src/triggers { ListedTrigger }
import ./empty_course { EmptyCourse }
import ./layout { Heading, Shell }
import ./welsh { LetterChanges }

view TriggersScreen() at "/triggers" in Shell {
  live all = await Server.triggers.list()
  live is_editor = await Server.account.is_editor()

  <Heading title="Triggers" about="The words that change the first letter of the next.">
    if @is_editor {
      <a class="button primary" href="/triggers/new"><Icon name={icons.plus}/>"Add a trigger"</a>
    }
  </Heading>
  if @all.is_empty() { <EmptyCourse message="There are no triggers yet."/> }
  <ul class="cards">
    for listed in @all { <TriggerCard listed={listed}/> }
  </ul>
}

view TriggerCard(listed: ListedTrigger) {
  live trigger = listed.trigger

  <li>
    <a class="card trigger" href="/triggers/{listed.id}" aria-label={@trigger.label()}>
      <h2><span lang="cy">{@trigger.text}</span> <small>" {@trigger.meaning}"</small></h2>
      <p class="pattern">{patterns.name_of(@trigger.changes)}</p>
      <LetterChanges changes={@trigger.changes}/>
      <small class="muted">"Before {describe(@trigger.kinds)}"</small>
    </a>
  </li>
}

fn describe(kinds: [Kind]) -> Text {
  listed = Kind.all.filter(kind => kinds.has(kind)).map(kind => "{kind.label}s").join(", ")
  listed.replace("masculine nouns, feminine nouns", "nouns")
}
