// The fields that describe a course.
import editing { Draft }
import widgets/combobox
import ../../share/course { Compulsion, Course, Instructor, Level, Profile, Season, SizeBand }
import ../../share/ratings { Question, Tally, score_text }
import ../../src/courses
import ./layout { Field }

pub view CourseFields(edit draft: Draft<Course>) {
  <div class="card stack">
    <h2>"Course"</h2>
    <Field label="Title" value={edit @draft.title} required/>
    <div class="field-row">
      <Field
        label="Code"
        value={edit @draft.code}
        required
        placeholder="BIO 301, or BIO 301-2 for a section"
      />
      <SelectField label="Season" value={edit @draft.term.season}>
        for season in Season.all { <option value={season.name}>{season.label}</option> }
      </SelectField>
      <Field label="Year" inputmode="numeric" value={edit @draft.term.year} required/>
    </div>
    <InstructorFields draft={edit @draft.instructor}/>
  </div>
  <div class="card stack">
    <hgroup>
      <h2>"Description"</h2>
      <p>"This decides which courses it's compared with."</p>
    </hgroup>
    <ProfileFields draft={edit @draft.profile}/>
  </div>
  <div class="card stack">
    <hgroup>
      <h2>"Rating totals"</h2>
      <p>"How many students gave each answer, from 1 (strongly disagree) to 5 (strongly agree)."</p>
    </hgroup>
    <TallyFields question={:overall} draft={edit @draft.ratings.overall}/>
    <TallyFields question={:teaching} draft={edit @draft.ratings.teaching}/>
    <TallyFields question={:organization} draft={edit @draft.ratings.organization}/>
    <TallyFields question={:feedback} draft={edit @draft.ratings.feedback}/>
  </div>
}

pub view ProfileFields(edit draft: Draft<Profile>) {
  <div class="field-row">
    <SelectField label="Size" value={edit @draft.size}>
      for size in SizeBand.all {
        <option value={size.name}>"{size.label} ({size.students})"</option>
      }
    </SelectField>
    <SelectField label="Level" value={edit @draft.level}>
      for level in Level.all { <option value={level.name}>{level.label}</option> }
    </SelectField>
    <SelectField label="Compulsion" value={edit @draft.compulsion}>
      for kind in Compulsion.all { <option value={kind.name}>{kind.label}</option> }
    </SelectField>
  </div>
}

view SelectField(label: Str, children: view(), ...select) {
  <div>
    <label>
      {label}
      <select required ...>
        <option value="">"Choose…"</option>
        children()
      </select>
    </label>
  </div>
}

// Typing a name offers the instructors who are already known, and picking one fills in both fields.
view InstructorFields(edit draft: Draft<Instructor>) {
  live known = Server.courses.suggest_instructors(@draft.name.text())
  live list = combobox.choices(@known else [], on.pick: @draft.set(value))

  <div class="field-row">
    <div>
      <label>
        "Instructor's name"
        <input
          value={edit @draft.name}
          required
          autocomplete="off"
          role="combobox"
          aria-autocomplete="list"
          aria-expanded={@list.is_showing}
          aria-controls={@list.id}
          aria-activedescendant={@list.active_id}
          on.input={@list.start_over()}
          on.keydown={_ = @list.press(event)}
          on.blur={@list.close()}
        />
      </label>
      <combobox.Listbox list={@list}>
        view row(instructor) { "{instructor.name} ({instructor.email})" }
      </combobox.Listbox>
    </div>
    <Field
      label="Instructor's email"
      inputmode="email"
      autocomplete="off"
      value={edit @draft.email}
      required
    />
  </div>
}

// The running total and average are there to check against the survey's own.
view TallyFields(question: Question, edit draft: Draft<Tally>) {
  <div class="tally" role="group" aria-label={question.label}>
    <div class="two-lines">
      <strong>{question.label}</strong>
      <small class="muted">
        if @draft.value() is some(tally) {
          "{tally.answers().with_noun("answer", "answers")}, average {score_text(tally.score())}"
        } else {
          "No average yet"
        }
      </small>
    </div>
    <CountField question={question} answer={1} value={edit @draft.ones}/>
    <CountField question={question} answer={2} value={edit @draft.twos}/>
    <CountField question={question} answer={3} value={edit @draft.threes}/>
    <CountField question={question} answer={4} value={edit @draft.fours}/>
    <CountField question={question} answer={5} value={edit @draft.fives}/>
  </div>
}

view CountField(question: Question, answer: Int, ...input) {
  <div>
    <label>
      "{answer}"
      <input inputmode="numeric" required aria-label="{question.label}: answered {answer}" .../>
    </label>
  </div>
}
