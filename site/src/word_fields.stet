// The fields of a word's form.
import editing { Draft }
import ../../share/course { Kind, Word }
import ./layout { Field }

pub view WordFields(edit word: Draft<Word>) {
  <div class="fields">
    <Field
      label="Welsh"
      id="welsh"
      lang="cy"
      autocapitalize="off"
      value={edit @word.text}
      required
    />
    <Field label="English" value={edit @word.meaning} required/>
    <div>
      <label>
        "Kind"
        <select value={edit @word.kind}>
          for kind in Kind.all { <option value={kind.name}>{kind.label}</option> }
        </select>
      </label>
    </div>
  </div>
}
