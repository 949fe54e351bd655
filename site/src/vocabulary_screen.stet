// The vocabulary.
import ../../src/vocabulary
import ./layout { Layout }

view VocabularyScreen() at "/" in Layout {
  live words = await Server.vocabulary.list()

  <header>
    <h1>"Vocabulary"</h1>
    <button on.click={Server.sign_out("/")}>"Sign out"</button>
  </header>
  if @words.is_empty() { <p class="empty">"There are no words yet."</p> }
  <ul class="list">
    for listed in @words { <li>{listed.word.text}</li> }
  </ul>
}
