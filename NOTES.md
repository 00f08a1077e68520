# Notes

These are the rules that must always hold, and then the others that neither SPEC.md nor README.md gives. No question about the spec is open.

## Rules that always hold

### Who may see and do what
- A **visitor** can only join, sign in or reset a password.
- A **newcomer** has joined, and waits to be let in. They see nothing of the house, and change nothing but their own account.
- A **housemate** reads the rule book, the proposals, the trials, the notes, the history and the news. They propose wording, back proposals and leave notes.
- A **steward** is a housemate who also writes rules into the book, renames and retires them, starts or declines proposals, decides trials and gives them more days, sets up the house, and lets people in. Only stewards see email addresses.
- On House, a steward can read everyone's whole address, at any width from 320 pixels and with no scrolling sideways. Every steward's row says "Steward", even beside "Invited" or "Closed".
- Nobody acts in someone else's name. A proposal, a withdrawal, a decision, a giving of more days and a note each have the name of whoever made them, and that day's date.
- Only its author can reword or withdraw a proposal, or delete a note.
- Nobody backs their own proposal, or takes back someone else's backing. Changing a proposal clears its backers.

### Names
- Nobody in the house is given a name that another has. No rule is given another's name unless that one is retired, even when two people ask for it at once.
- No new name passes for another by an unseen character that README.md lists, apart from the two gaps that it gives.

### The book and its trials
- A trial's wording applies on each of its days. After its last day the previous wording applies, unless the trial was made permanent.
- A rule never has two trials covering the same day, even when they're started at once.
- No proposal is made, changed or started with the wording that already stands.
- Each started proposal has exactly one trial, in its own rule, and no other proposal has any. The trial has exactly the wording that the steward saw, and is first planned for as many days as were proposed.
- Nobody can reword a trial, move its dates or erase it, except that it can be given more days. That changes nothing but its last day, and the record of it is never changed or erased.
- A trial is only made permanent or given more days on one of its days, while it has no decision. A decision is final.
- Notes are left and deleted only on a trial's days. After that they're part of its record.
- The past is never rewritten: nothing that anyone does changes which wording applied on an earlier day.
- Writing in a rule never replaces wording that's in the book.
- Changing the time zone never makes a trial lapse.

### News and the morning mail
- The wording that an item gives after a trial is the book's for that day.
- Only a person themselves marks their items read, or turns their mail off or on. Mailing an item doesn't mark it read.
- A morning mail goes only to someone who, when it's sent, is a housemate or steward, has accepted any invitation, has an open account and has the mail on.
- Nobody gets two morning mails for one date, even after a restart or a new time zone, unless a crash or a lost reply leaves it unknown whether the relay took the first. Nobody gets three.
- A mail has one recipient, and never the words of a note.

## Other rules that you'd notice

### The house's date
- A day runs from midnight to midnight in the house's time zone, which is UTC until a steward sets it.
- Once there are rules, the zone can't be changed to one where it's still yesterday, so going back by 24 hours or more takes two steps.
- A move to a zone where it's already tomorrow ends today at once. If an undecided trial would then lapse, whether it's running or booked, none of the form is saved.

### People
- People can change their own names, which then show on all that they've written. The first steward is called "Steward" until they do.
- Someone whose name is taken gets a number, as in "Sam (2)", when they choose it or are let in.
- Inviting someone again sends a new link, and doesn't change their role. Withdrawing an invitation ends its link and frees its name.
- Closing someone's account signs them out. Their name, proposals, backing and notes stay, and so do the invitations that they sent.

### Names and other text
- Two names are the same if they differ only in case, spacing or invisible characters. Look-alike letters from another alphabet count as different.
- A name, a wording or a note can't be blank. A blank reason is shown as none.
- A name with a direction control is refused with "Remove the hidden characters from this name.", unless it's blank, which has its own message.
- A saved name that has a namesake or a direction control only has to meet today's rules when it's changed, or when its newcomer is let in and needs a number, which drops the controls. Saved text that's blank has to be filled in by any form that edits it.

### Rules
- A rule that a steward writes in applies from that day. After that, only a trial changes its wording.
- A housemate can propose a whole new rule. If its trial lapses, there's no such rule again.
- Proposing a new rule, or writing one in, carries on the unretired rule of that name if that isn't in today's book and has no waiting proposal or booked trial. Otherwise it's refused, as it is while two rules from an earlier build share the name.
- A proposal doesn't change the name and topic of a rule that it carries on. Writing it in sets them, and its earlier tries are still in place of no rule, even one that was dropped earlier that day.
- A rule's name and topic are labels, so renaming it shows on every date.
- A retired rule leaves the book that day, for good, and keeps its history. It can't be retired while it has a waiting proposal, or a trial today or later. Its name can be written in again at once, as a rule with a separate history.

### Proposals
- The proposer picks a trial's length, and may ask for a first day. The steward picks the first day, and may start and keep their own proposal.
- "In place of" is the last wording to have been made permanent, or else the original if it had been written in. That's as of today for a waiting proposal, and as of its own days for a trial. For one that never ran, it's as of the day that it was settled, counting a wording that was made permanent that same day.
- A proposal whose wording has come to stand stays waiting, but starting or booking it is refused with "That's what the rule already says." That goes by today, whatever the first day, and doesn't stop a trial that's already booked.
- A proposal may repeat another for its rule, even one that has lapsed. Each form then says what became of the latest with that wording. Edit leaves out the one that's being edited, and "Propose a new rule" goes by the rule that the typed name would carry on, so it says nothing under a name that would be refused.

### Trials
- A trial's wording is locked as soon as it's started or booked. Until its first day it can be called off.
- A trial is "about to lapse" on its last three days, unless it has been decided.
- A trial that's made permanent ends that day, which frees the rest of its days for another.
- Ending a trial early makes today its last day, so that can't be done on its last day. It's listed as running until midnight, and the next trial can begin tomorrow.
- A trial can be given more days any number of times. The new last day has to be later than the present one, whatever the steward's page showed, and everything then goes by the new one. The refusal for reaching a booked trial gives that trial's dates.
- How a trial is going counts each housemate once, by their latest note.

### The screens
- A rule's page shows the wording that it was written in with, even if that never applied for a day.
- A trial's page lists each time that it was given more days, oldest first, with who did it, the date, and the last day before and after.
- History's search finds a row by its rule, wording, proposer and outcome, the steward's reason, and either date under When, as written there. It goes word by word, so "Mon 1 Mar" finds "Mon 15 Mar" too.
- The header cuts a long name short with an ellipsis, and the house's name too if there's no room for it.
- On a phone, "About to lapse" is above the book.

### News
- News has the items of the last 30 days, counting today, newest day first. Each has its date, its rule's name, and a link to its proposal or rule. These are the only items:
  - A proposal is made, with its author and wording, or declined, with the remark.
  - A rule is written in, with its wording, or retired.
  - A trial begins, dated its first day, with its wording and the last day that was first planned.
  - A trial is given more days, with its wording and the new last day. Each time is an item of its own.
  - A trial is made permanent, with its wording.
  - A trial has lapsed or was ended early, dated the day after its last. It gives the book's wording for that day, or says that there's no such rule. If another trial begins that day, it says so.
- Every item is unread for each person, even someone who has just moved in, until they press "Mark all as read". The exception is the making of their own proposal. The button marks just the items that their page was showing, and the navigation counts the unread ones.
- An item follows later changes, such as a reworded proposal or a new name, and doesn't become unread again.
- Times of day aren't kept. So within a day, the trials that ended overnight count as oldest, and the rest go by when their proposal or rule was made.

### The morning mail
- Each date has one round, at the first moment when the server is running, mail is set up and it's 08:00 or later at the house. Whoever has nothing due then waits for the next day. A mail that's printed in the terminal counts as sent.
- A mail first warns of each trial that's about to lapse, with its wording, last day, tally and link. Stewards get that on each of those days, and others only while they have no note on that trial.
- It then gives their unread items that are still in the News and that no earlier mail covered, oldest day first, with links. Beyond 20, it gives the newest 20 and counts the rest, which are then covered too. It ends by saying how to turn it off.
- Its subject is "A trial is about to lapse" if it has a warning, and otherwise "News from your house's rule book".
- If the relay is down, a mail is tried until midnight. It says what's true when it's sent, and is dropped for the day if a try finds nothing left, or that the person may no longer be mailed.
- A missed day's mail is never sent, and nor is one that the relay refuses for good. Its items go in the next one.
