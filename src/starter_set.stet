// A course to begin with, which an editor can load and then make her own.
import calls
import server/backend { Staff, Tx }
import ../share/alphabet { Letter }
import ../share/course { Exception, Kind, Kinds, LetterChange, Meaning, Trigger, Welsh, Word }
import ../share/patterns { Pattern }
import ./access
import ./lineage
import ./spelling
import ./state { State }

// Any of its words that she has already entered stay, and only gain the new triggers' exceptions.
export mutation load(_editor: Staff, edit db: State, edit tx: Tx) {
  if db.triggers.size() > 0 {
    fail calls.invalid("The starter set can only be loaded while there are no triggers.")
  }

  var ids_by_text = Map<Text, Text>()
  for trigger in triggers() {
    id = tx.new_id()
    ids_by_text[trigger.text] = id
    lineage.enter(edit db, id, trigger)
  }

  entered = access.words(db)
  for word in words() {
    exceptions = word.exceptions.filter_map(it => Exception {
      ..it,
      trigger_id: try ids_by_text.get(it.trigger_id),
    })

    hers = entered.filter((_, other) => spelling.is_same(other.text, word.text))
    if hers.is_empty() { db.words.insert(tx.new_id(), Word { ..word, exceptions }) }
    for id, own in hers {
      if own.kind == word.kind { db.words.put(id, Word { ..own, exceptions }) }
    }
  }
}

pub fn triggers() -> List<Trigger> {
  nouns: Kinds = [:masculine, :feminine]
  vowels: List<Letter> = [:a, :e, :i, :o, :u, :y]

  [
    following(:soft, "dy", "your", nouns),
    following(:nasal, "fy", "my", nouns),
    following(:soft, "ei", "his", nouns),
    following(:aspirate_and_h, "ei", "her", nouns),
    following(:h_only, "ein", "our", nouns),
    spelt(following(:limited_soft, "y", "the", [:feminine]), "yr", vowels + [:g, :h]),
    following(:soft, "dau", "two", [:masculine]),
    following(:aspirate, "tri", "three", [:masculine]),
    following(:no_mutation, "tair", "three", [:feminine]),
    spelt(following(:aspirate, "a", "and", nouns + [:place]), "ac", vowels),
    spelt(spelt(following(:nasal, "yn", "in", [:place]), "yng", [:c, :g]), "ym", [:b, :m, :p]),
    following(:soft, "i", "to", [:place]),
    following(:soft, "o", "from", [:place]),
    following(:soft, "rhy", "too", [:adjective]),
    following(:limited_soft, "mor", "so", [:adjective]),
    following(:soft, "heb", "without", nouns + [:verb]),
    following(:soft, "neu", "or", [:adjective, :verb]),
  ]
}

fn following(pattern: Pattern, text: Welsh, meaning: Meaning, kinds: Kinds) -> Trigger {
  Trigger { text, meaning, kinds, changes: pattern.changes() }
}

// Has the trigger written as `lead` before those letters.
fn spelt(trigger: Trigger, lead: Welsh, letters: [Letter]) -> Trigger {
  changes = Letter.all.filter_map(from => {
    change = trigger.changes.first_where(it => it.from == from)
    if not letters.has(from) { return change.map(it => copy it) }
    some(LetterChange { from, to: change?.to else from.name, lead })
  })

  Trigger { ..trigger, changes }
}

// Until they're loaded, these words' exceptions name a trigger by its text.
pub fn words() -> List<Word> {
  Kind.all.flat_map(kind => entries(kind).words().list().map(entry => {
    (text, meaning) = entry.cut('=')
    Word {
      text,
      meaning: meaning else text,
      kind,
      never_mutates: text is "braf" | "gêm" | "Birmingham",
      exceptions: exceptions_of(text),
    }
  }))
}

// "gêm" resists only the soft mutation. It's listed this way round so that it also resists any soft
// trigger that the editor adds.
table exceptions_of(word: Str) -> List<Exception> {
  "blwyddyn" => [Exception { trigger_id: "tair", form: "blynedd" }]
  "gêm"      => [Exception { trigger_id: "fy", form: "ngêm" }]
  else       => []
}

fn entries(kind: Kind) -> Str {
  match kind {
    :masculine => """
      afal=apple brawd=brother bwrdd=table car ci=dog chwaraewr=player darlun=picture drws=door
      enw=name ffrind=friend gair=word golygydd=editor llyfr=book llythyr=letter mab=son
      papur=paper pentref=village rhifyn=issue tocyn=ticket tŷ=house
      """
    :feminine => """
      basged=basket blwyddyn=year cath=cat colofn=column chwaer=sister desg=desk dinas=city
      erthygl=article ffenestr=window gardd=garden gêm=game gwlad=country llaw=hand
      llyfrgell=library mam=mother merch=girl pêl=ball pont=bridge rhaglen=programme rhestr=list
      stori=story taith=journey tref=town theatr=theatre ysgol=school
      """
    :adjective => """
      bach=small braf=fine cynnar=early chwerw=bitter da=good gwlyb=wet hapus=happy llawn=full
      mawr=big prysur=busy rhad=cheap tawel=quiet
      """
    :verb => """
      bwyta=eating cofio=remembering chwarae=playing darllen=reading gweld=seeing llenwi=filling
      meddwl=thinking prynu=buying rhedeg=running talu=paying
      """
    :place => """
      Abertawe=Swansea Bangor Birmingham Caerdydd=Cardiff Caergybi=Holyhead Dinbych=Denbigh
      Gwynedd Llundain=London Manceinion=Manchester Penfro=Pembroke Rhuthun=Ruthin
      Treffynnon=Holywell
      """
  }
}
