// Proposing new wording or a new rule, and editing a proposal that's still waiting.
import editing { Draft }
import router
import ../../share/words { Title, Wording }
import ../../src/book
import ../../src/cards
import ../../src/house
import ../../src/proposals
import ../../src/rows { Terms }
import ./layout { Shell }
import ./rule_forms { HeadingFields }
import ./terms_form { EarlierTries, HowTrialsWork, TermsFields }

// `again` is the id of an earlier proposal whose wording to start from.
view ProposeScreen(id: Text, again: Text = "") at "/rules/{id}/propose" in Shell {
  live story = await Server.book.story(id)
  live tried = await Server.cards.for_rule(id)
  live starting_text = @tried.first_where(card => card.id == again)?.terms.wording
    else (@story.standing_wording else "")
  var draft = Draft<Terms>.blank().preset((edit new) => {
    if Wording.of(@starting_text) is some(wording) { new.wording.set(wording) }
  })

  <title>"Propose new wording"</title>
  <hgroup><h1>"Propose new wording"</h1><p>{@story.heading.title}</p></hgroup>
  <div class="with-aside">
    <form
      class="card"
      edits={edit @draft}
      key={again}
      on.submit={
        proposal_id = await Server.proposals.propose(id, form)
        form.reset()
        router.push("/trials/{proposal_id}")
      }
    >
      <TermsFields
        terms={edit @draft}
        previous={@story.standing_wording}
        tried={@tried}
        today={@story.today}
      />
      <footer>
        <button type="button" on.click={router.push("/rules/{id}")}>"Cancel"</button>
        <button class="primary">"Propose it"</button>
      </footer>
    </form>
    <EarlierTries tried={@tried} today={@story.today}/>
  </div>
}

view ProposeRuleScreen() at "/rules/propose" in Shell {
  live today = await Server.house.today()
  var draft = Draft<Terms>.blank()
  var title = ""
  live tried = Server.cards.for_new_rule(Title.of(@title))

  <title>"Propose a new rule"</title>
  <hgroup>
    <h1>"Propose a new rule"</h1>
    <p>"It's in the book while it's on trial, and stays only if it's made permanent."</p>
  </hgroup>
  <div class="with-aside">
    // The key says that this is always the same form, so what's typed comes back after a reload.
    <form
      class="card"
      edits={edit @draft}
      key={1}
      on.submit={
        proposal_id = await Server.proposals.propose_rule(form)
        form.reset()
        router.push("/trials/{proposal_id}")
      }
    >
      <HeadingFields on.type={@title = value}/>
      <TermsFields terms={edit @draft} tried={@tried else []} today={@today}/>
      <footer>
        <button type="button" on.click={router.push("/")}>"Cancel"</button>
        <button class="primary">"Propose it"</button>
      </footer>
    </form>
    <aside><HowTrialsWork/></aside>
  </div>
}

view EditProposalScreen(id: Text) at "/trials/{id}/edit" in Shell {
  live detail = await Server.cards.one(id)
  live card = @detail.card
  live tried = Server.cards.for_rule(@card.rule_id)
  live others = (@tried else []).filter(it => it.id != id)
  var draft = Draft.of(@card.terms)

  <title>"Edit your proposal"</title>
  <hgroup><h1>"Edit your proposal"</h1><p>{@card.heading.title}</p></hgroup>
  <div class="with-aside">
    <form
      class="card"
      edits={edit @draft}
      key={id}
      on.submit={
        await Server.proposals.reword(id, form)
        router.push("/trials/{id}")
      }
    >
      if @card.stage is not :waiting {
        <p class="alert warning">"This proposal is no longer waiting, so it can't be changed."</p>
      } else if not @card.backers.is_empty() {
        <p class="alert">"If you change this, its backers will have to back it again."</p>
      }
      <TermsFields
        terms={edit @draft}
        previous={@card.previous}
        tried={@others}
        today={@detail.today}
      />
      <footer>
        <button type="button" on.click={router.push("/trials/{id}")}>"Cancel"</button>
        <button class="primary">"Save"</button>
      </footer>
    </form>
    <aside><HowTrialsWork/></aside>
  </div>
}
