// The forms with which a steward writes in the book.
import router
import widgets/toasts
import ../../share/topics { Topic }
import ../../src/rules
import ./layout { Field, Shell }

view NewRuleScreen() at "/rules/new" in Shell {
  <title>"Write in an agreed rule"</title>
  <hgroup>
    <h1>"Write in an agreed rule"</h1>
    <p>
      "This is for a steward. The rule applies from today, and after that only a trial can reword it."
    </p>
  </hgroup>
  <div class="with-aside">
    <form
      class="card"
      on.submit={
        _ = await Server.rules.add(form)
        form.reset()
        toasts.show("The rule is in the book.", kind: :success)
        router.push("/")
      }
    >
      <HeadingFields/>
      <label>"Wording" <textarea name="wording" class="wording" required></textarea></label>
      <footer>
        <button type="button" on.click={router.push("/")}>"Cancel"</button>
        <button class="primary">"Add to the book"</button>
      </footer>
    </form>
  </div>
}

pub view HeadingFields() {
  <div class="columns">
    <Field label="Name" name="title" placeholder="Quiet hours" required autocomplete="off"/>
    <label>"Topic" <select name="topic"><TopicOptions/></select></label>
  </div>
}

view TopicOptions() {
  for topic in Topic.all { <option value={topic.name}>{topic.label()}</option> }
}
