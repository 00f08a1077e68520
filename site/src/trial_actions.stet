// The buttons on a trial's page. The server tests each of these conditions again.
import calls
import icons { Icon }
import locale
import widgets/dialog
import widgets/toasts
import ../../src/cards { Detail }
import ../../src/proposals { Offer }
import ../../src/trial { Verdict }
import ../../src/trials
import ./steward_dialogs { MoreDaysDialog, RemarkDialog, StartDialog, VerdictDialog }

// These pass back the proposal as the person saw it, so nobody acts on wording that they haven't
// read.
pub view ProposalActions(detail: Detail, is_steward: Bool) {
  live card = detail.card
  live decision = calls.deciding_on(Offer { id: @card.id, terms: @card.terms })
  var is_starting = false
  var is_declining = false

  if not @card.backers.is_empty() { <p>"{locale.list(@card.backers)} would try this."</p> }
  if detail.is_mine {
    <a class="button" href="/trials/{@card.id}/edit">"Edit"</a>
    <WithdrawButton id={@card.id}/>
  } else {
    <button
      aria-pressed={detail.is_backed_by_me}
      on.click={await Server.proposals.set_backing(@decision.seen, not detail.is_backed_by_me)}
    >
      <Icon name={icons.thumbs_up}/>"I'd try this"
    </button>
  }
  if is_steward {
    <button class="primary" on.click={@is_starting = true}>"Start the trial…"</button>
    <button class="ghost" on.click={@is_declining = true}>"Decline…"</button>
  }
  if @is_starting {
    <StartDialog
      detail={detail}
      on.start={
        await Server.trials.start(@decision.seen, value)
        toasts.show("The trial is on the calendar.", kind: :success)
      }
      on.close={@is_starting = false}
    />
  }
  if @is_declining {
    <RemarkDialog
      question="Decline this proposal?"
      effect="It goes into the history untried, and anyone can propose it again."
      accept="Decline"
      on.accept={await Server.proposals.decline(@decision.seen, value)}
      on.close={@is_declining = false}
    />
  }
}

view WithdrawButton(id: Str) {
  <button
    on.click={
      if await dialog.confirm("Withdraw your proposal?", accept: "Withdraw", is_destructive: true) {
        await Server.proposals.withdraw(id)
      }
    }
  >
    "Withdraw…"
  </button>
}

// For a steward, while a trial is booked or running.
pub view TrialActions(detail: Detail) {
  var asking: Verdict? = none
  var is_extending = false

  if detail.card.stage is :booked {
    <button on.click={@asking = :called_off}>"Call it off…"</button>
  } else {
    <button class="primary" on.click={@asking = :kept}>"Make it permanent…"</button>
    <button on.click={@is_extending = true}>"Give it more days…"</button>
    if detail.card.run?.last_day != detail.today {
      <button on.click={@asking = :ended_early}>"End it early…"</button>
    }
  }
  if @asking is some(verdict) {
    <VerdictDialog id={detail.card.id} verdict={verdict} on.close={@asking = none}/>
  }
  if @is_extending and detail.card.run is some(run) {
    <MoreDaysDialog
      id={detail.card.id}
      run={run}
      today={detail.today}
      on.close={@is_extending = false}
    />
  }
}
