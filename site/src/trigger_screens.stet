// One trigger, and the editor's forms for adding and changing it.
import calls
import editing { Draft }
import router
import widgets/dialog
import ../../share/alphabet { Letter }
import ../../share/course { Trigger }
import ../../share/phrases { Part, Phrase }
import ../../src/account
import ../../src/triggers { ListedTrigger }
import ../../src/vocabulary { ListedWord }
import ./layout { Heading, Shell }
import ./trigger_fields { TriggerFields }
import ./welsh { LetterChanges, PhraseList }
import ./weak_spot_list { PractiseButton }

view NewTriggerScreen() at "/triggers/new" in Shell {
  var draft = Draft<Trigger>.blank()

  <Heading title="Add a trigger" about="Say what it goes before, and which letters it changes."/>
  <div class="with-aside">
    <form
      class="card"
      edits={edit @draft}
      key={1}
      on.submit={
        _ = await Server.triggers.add(form)
        router.push("/triggers")
      }
    >
      <TriggerFields trigger={edit @draft}/>
      <footer>
        <button class="primary">"Add trigger"</button>
        <button type="button" on.click={router.push("/triggers")}>"Cancel"</button>
      </footer>
    </form>
    <Examples id="" trigger={@draft.value()}/>
  </div>
}

view TriggerScreen(id: Text) at "/triggers/{id}" in Shell {
  live listed = await Server.triggers.one(id)
  live is_editor = await Server.account.is_editor()

  <Heading title={@listed.trigger.text} about={@listed.trigger.meaning}>
    <PractiseButton
      topic={:trigger(Part { id, text: @listed.trigger.text, meaning: @listed.trigger.meaning })}
    />
    if @is_editor { <RemoveButton listed={@listed}/> }
  </Heading>
  if @is_editor {
    <TriggerEditor listed={@listed}/>
  } else {
    <LetterChanges changes={@listed.trigger.changes}/>
    <Examples id={id} trigger={@listed.trigger}/>
  }
}

view TriggerEditor(listed: ListedTrigger) {
  var draft = Draft.of(listed.trigger)

  <div class="with-aside">
    <form
      class="card"
      edits={edit @draft}
      key={listed.id}
      on.submit={
        await Server.triggers.update(listed.id, form)
        router.push("/triggers")
      }
    >
      <TriggerFields trigger={edit @draft}/>
      <footer>
        <button class="primary">"Save"</button>
        <button type="button" on.click={router.push("/triggers")}>"Cancel"</button>
      </footer>
    </form>
    <Examples id={listed.id} trigger={@draft.value()}/>
  </div>
}

// `trigger` is none while its form is unfinished.
view Examples(id: Str, trigger: Trigger?) {
  live words = Server.vocabulary.list()
  live shown = if trigger is some(whole) and @words is some(words) {
    one_per_letter(id, whole, words)
  } else {
    []
  }

  <PhraseList
    title="Examples"
    phrases={@shown}
    empty={
      if trigger is none {
        "Fill in the form to see it at work."
      } else {
        "No word in the vocabulary goes after it yet."
      }
    }
  />
}

fn one_per_letter(id: Str, trigger: Trigger, words: [ListedWord]) -> List<Phrase> {
  all = words.filter_map(listed => phrases.build(id, trigger, listed.id, listed.word))
  Letter.all.filter_map(letter => all.first_where(phrase => phrase.letter == letter))
}

view RemoveButton(listed: ListedTrigger) {
  live decision = calls.deciding_on(listed)

  <button
    on.click={
      detail = "It leaves the drill, along with its exceptions. The marks that volunteers earned with it stay."
      if await dialog.confirm(
        "Remove “{listed.trigger.text}”?",
        detail,
        accept: "Remove",
        is_destructive: true,
      ) {
        await Server.triggers.remove(@decision.seen)
        router.replace("/triggers")
      }
    }
  >
    "Remove this trigger"
  </button>
}
