// The screens where the office enters a course, and corrects or deletes one.
import editing { Draft }
import router
import widgets/dialog
import widgets/toasts
import ../../share/course { Course }
import ../../src/courses
import ./confirming { confirming }
import ./course_fields { CourseFields }
import ./kept_occasion { kept_occasion }
import ./layout { Shell }

view NewCourseScreen() at "/courses/new" in Shell {
  var draft = Draft<Course>.blank()

  <title>"Enter a course"</title>
  <form
    class="course-form"
    edits={edit @draft}
    key={1}
    on.submit={
      id = await Server.courses.add(form)
      form.reset()
      router.push("/reports/{id}")
    }
  >
    <h1>"Enter a course"</h1>
    <CourseFields draft={edit @draft}/>
    <footer>
      <button type="button" on.click={router.push("/courses")}>"Cancel"</button>
      <button class="primary">"Save"</button>
    </footer>
  </form>
}

view EditCourseScreen(id: Text) at "/courses/{id}/edit" in Shell {
  live saved = await Server.courses.to_edit(id)
  live confirmer = confirming(@saved)
  var draft = Draft.of(@saved)

  // Once a save that got no answer shows here, the form starts over.
  live occasion = kept_occasion(renew_when: @draft.value() == @saved)

  fn delete() {
    question: Text = "Delete {@saved.code} from {@saved.term.label()}?"
    detail = "Its report and any rulings on it will go at once. If it has been released, it counts in other courses' groups until its term's next release."
    if not await dialog.confirm(question, detail: detail, accept: "Delete", is_destructive: true) {
      return
    }

    await @confirmer.send((shown, known) => await Server.courses.delete(id, shown, known))
    toasts.show("The course was deleted.")
    router.replace("/courses")
  }

  <title>"Edit {@saved.code}"</title>
  <form
    class="course-form"
    edits={edit @draft}
    key={(id, @occasion.value)}
    on.submit={
      await Server.courses.update(id, form, _occasion: @occasion.value) catch error {
        @occasion.note(error)
        fail error
      }

      router.push("/reports/{id}")
    }
  >
    <h1>"Edit {@saved.code}"</h1>
    <CourseFields draft={edit @draft}/>
    <footer>
      <button
        type="button"
        class="ghost danger"
        style.margin-inline-end="auto"
        on.click={await delete()}
      >
        "Delete course"
      </button>
      <button type="button" on.click={router.push("/reports/{id}")}>"Cancel"</button>
      <button class="primary">"Save"</button>
    </footer>
  </form>
}
