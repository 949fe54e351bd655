// The vocabulary.
import ../../src/vocabulary
import ./layout { Heading, Shell }

view VocabularyScreen() at "/" in Shell {
  live words = await Server.vocabulary.list()

  <Heading title="Vocabulary" about="The words that phrases are built from."/>
  if @words.is_empty() { <p class="empty">"There are no words yet."</p> }
  <ul class="list">
    for listed in @words { <li>{listed.word.text}</li> }
  </ul>
}
