// The forms with which a steward writes in the book.
import editing { Draft }
import icons { Icon }
import router
import widgets/dialog
import widgets/menus
import widgets/toasts
import ../../share/topics { Topic }
import ../../src/rows { Heading }
import ../../src/rules
import ./layout { Field, Shell }

view NewRuleScreen() at "/rules/new" in Shell {
  <title>"Write in an agreed rule"</title>
  <hgroup>
    <h1>"Write in an agreed rule"</h1>
    <p>
      "This is for a steward. The rule applies from today, and after that only a trial can reword it."
    </p>
  </hgroup>
  <div class="with-aside">
    <form
      class="card"
      on.submit={
        _ = await Server.rules.add(form)
        form.reset()
        toasts.show("The rule is in the book.", kind: :success)
        router.push("/")
      }
    >
      <HeadingFields/>
      <label>"Wording" <textarea name="wording" class="wording" required></textarea></label>
      <footer>
        <button type="button" on.click={router.push("/")}>"Cancel"</button>
        <button class="primary">"Add to the book"</button>
      </footer>
    </form>
  </div>
}

pub view HeadingFields(on.type: Text) {
  <div class="columns">
    <Field
      label="Name"
      name="title"
      placeholder="Quiet hours"
      required
      autocomplete="off"
      on.input={on.type(value)}
    />
    <label>"Topic" <select name="topic"><TopicOptions/></select></label>
  </div>
}

view TopicOptions() {
  for topic in Topic.all { <option value={topic.name}>{topic.label()}</option> }
}

pub view RuleMenu(id: Str, heading: Heading) {
  var is_renaming = false

  fn retire() {
    detail = "It leaves the book today, for good. Its history stays."
    if await dialog.confirm(
      "Retire this rule?",
      detail: detail,
      accept: "Retire it",
      is_destructive: true,
    ) {
      await Server.rules.retire(id)
    }
  }

  <menus.Menu class="icon" aria-label="More for this rule">
    view label() { <Icon name={icons.ellipsis}/> }
    <menus.MenuItem on.click={@is_renaming = true}>"Rename…"</menus.MenuItem>
    <menus.MenuItem on.click={await retire()}>"Retire…"</menus.MenuItem>
  </menus.Menu>
  if @is_renaming {
    <RenameDialog id={id} heading={heading} on.close={@is_renaming = false}/>
  }
}

view RenameDialog(id: Str, heading: Heading, on.close) {
  var draft = Draft.of(heading)

  <dialog.Dialog aria-label="Rename this rule" on.close={on.close()}>
    <form
      edits={edit @draft}
      key={id}
      on.submit={
        await Server.rules.rename(id, form)
        await on.close()
      }
    >
      <h2>"Rename this rule"</h2>
      <Field label="Name" value={edit @draft.title} required/>
      <label>"Topic" <select value={edit @draft.topic}><TopicOptions/></select></label>
      <footer>
        <button type="button" on.click={on.close()}>"Cancel"</button>
        <button class="primary">"Save"</button>
      </footer>
    </form>
  </dialog.Dialog>
}
