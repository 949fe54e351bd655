// One word, and the editor's forms for adding and changing it.
import calls
import editing { Draft }
import router
import widgets/dialog
import widgets/toasts
import ../../share/course { Word }
import ../../share/phrases
import ../../src/account
import ../../src/triggers
import ../../src/vocabulary { ListedWord }
import ./layout { Heading, Shell }
import ./welsh { PhraseList }
import ./word_fields { WordFields }

// The form stays open after each word, since an editor usually adds several.
view NewWordScreen() at "/vocabulary/new" in Shell {
  var draft = Draft<Word>.blank()

  <Heading title="Add a word" about="Enter it as a dictionary lists it, with no mutation."/>
  <div class="with-aside">
    <form
      class="card"
      edits={edit @draft}
      key={1}
      on.submit={
        _ = await Server.vocabulary.add(form)
        toasts.show("Added “{@draft.text.text().trim()}”.", kind: :success)
        form.reset()
        Window.focus("welsh")
      }
    >
      <WordFields word={edit @draft}/>
      <footer>
        <button class="primary">"Add word"</button>
        <button type="button" on.click={router.push("/vocabulary")}>"Done"</button>
      </footer>
    </form>
    <PhrasesWith word={@draft.value()}/>
  </div>
}

view WordScreen(id: Text) at "/vocabulary/{id}" in Shell {
  live listed = await Server.vocabulary.one(id)
  live is_editor = await Server.account.is_editor()

  <Heading title={@listed.word.text} about="{@listed.word.meaning} · {@listed.word.kind.label}">
    if @is_editor { <RemoveButton listed={@listed}/> }
  </Heading>
  if @is_editor { <WordEditor listed={@listed}/> } else { <PhrasesWith word={@listed.word}/> }
}

view WordEditor(listed: ListedWord) {
  var draft = Draft.of(listed.word)

  <div class="with-aside">
    <form
      class="card"
      edits={edit @draft}
      key={listed.id}
      on.submit={
        await Server.vocabulary.update(listed.id, form)
        router.push("/vocabulary")
      }
    >
      <WordFields word={edit @draft}/>
      <footer>
        <button class="primary">"Save"</button>
        <button type="button" on.click={router.push("/vocabulary")}>"Cancel"</button>
      </footer>
    </form>
    <PhrasesWith word={@draft.value()}/>
  </div>
}

// `word` is none while its form is unfinished.
view PhrasesWith(word: Word?) {
  live loaded = Server.triggers.list()
  live shown =
    (@loaded else []).filter_map(listed => phrases.build(listed.id, listed.trigger, "", try word))

  <PhraseList
    title="In the drill"
    phrases={@shown}
    empty={
      if word is none {
        "Fill in the form to see its phrases."
      } else {
        "No trigger goes before it yet."
      }
    }
  />
}

view RemoveButton(listed: ListedWord) {
  live decision = calls.deciding_on(listed)

  <button
    on.click={
      detail = "It leaves the drill. The marks that volunteers earned with it stay."
      if await dialog.confirm(
        "Remove “{listed.word.text}”?",
        detail,
        accept: "Remove",
        is_destructive: true,
      ) {
        await Server.vocabulary.remove(@decision.seen)
        router.replace("/vocabulary")
      }
    }
  >
    "Remove this word"
  </button>
}
