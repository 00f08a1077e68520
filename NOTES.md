# Notes

## Open questions
The owner's earlier answers are under "Settled by the owner", below.
1. Should a name also be refused if it has a direction mark (U+200E, U+200F or U+061C) or a Hangul filler (U+115F, U+1160, U+3164 or U+FFA0)? The ticket lists what's refused, and these aren't in it, so they count as nothing, like other invisible characters. But a mark can reorder digits and right-to-left letters: "Flat ", U+200F, "2", U+200F, "1" shows as "Flat 12" and gets no number, and U+200E does the same for "דנה" typed backward. A filler may show as a space, in a font that has it. Refusing the marks would also refuse honest Hebrew or Arabic names that are pasted with one.

## Rules that always hold

### Who may see and do what
- A **visitor** can only join, sign in or reset a password.
- A **newcomer** has joined, and waits to be let in. They see nothing of the house, and change nothing but their own account.
- A **housemate** reads the rule book, the proposals, the trials, the notes, the history and the news. They propose wording, back proposals and leave notes.
- A **steward** is a housemate who also writes rules into the book, renames and retires them, starts or declines proposals, decides trials and gives them more days, sets up the house, and lets people in. Only stewards see email addresses.
- On House, a steward can read everyone's whole address, at any width from 320 pixels and with no scrolling sideways. Every steward's row says "Steward", even beside "Invited" or "Closed".
- Nobody proposes, backs or leaves a note in someone else's name. Nobody in the house is given a name that another has.
- No new name passes for another by an unseen character that README.md lists, except as open question 1 says.
- Nobody backs their own proposal, or takes back someone else's backing. Changing a proposal clears its backers.
- Only its author can reword or withdraw a proposal, or delete a note.

### Trials
- On each day of a trial, its wording applies.
- After a trial's last day the previous wording applies, unless the trial was made permanent.
- A rule never has two trials covering the same day, even when they're started at once.
- Nobody can reword a trial that has begun, move its dates or erase it, except that it can be given more days.
- No proposal is made, reworded or started with the wording that already stands.
- A trial tries exactly the wording that was proposed, as the steward saw it. It's first planned for as many days as were proposed.
- Only a steward gives a trial more days, and only on one of its days, while it has no decision.
- Giving more days never changes a trial's wording, first day or notes, and the record of it is never changed or erased.
- Each started proposal has exactly one trial, in its own rule, and no other proposal has any.
- A trial can only be made permanent on one of its days, and a decision is final.
- The past is never rewritten: nothing that anyone does changes which wording applied on an earlier day.
- Changing the time zone never makes a trial lapse.
- Writing in a rule never replaces wording that's in the book.
- No two rules have the same name unless one is retired, even when two people ask for it at once.
- A proposal, a withdrawal, a decision, a giving of more days and a note each have the date on which they were made, and the name of whoever made them.
- Notes are left and deleted only on a trial's days. After that they're part of its record.

### News and the morning mail
- The wording that an item gives after a trial is the book's for that day.
- Only a person themselves marks their items read, or turns their mail off or on. Mailing an item doesn't mark it read.
- A morning mail goes only to someone who, when it's sent, is a housemate or steward, has accepted any invitation, has an open account and has the mail on.
- Nobody gets two morning mails for one date, even after a restart or a new time zone, unless a crash or a lost reply leaves it unknown whether the relay took the first. Nobody gets three.
- A mail has one recipient, and never the words of a note.

## Other rules that you'd notice
- One server is one house. It may have several stewards.
- A day runs from midnight to midnight in the house's time zone, which is UTC until a steward sets it. Once there are rules, the zone can't be changed to one where it's still yesterday.
- A trial lasts from 1 to 90 days, counting its first and its last. It begins today, or up to 365 days ahead.
- A trial can be given more days any number of times. The new last day has to be later than the present one, whatever the steward's page showed, and leave it at 90 days or fewer. Everything that goes by its last day then goes by the new one.
- A trial's page lists each time that it was given more days, oldest first, with who did it, the date, and the last day before and after.
- A trial is "about to lapse" on its last three days, unless it has been decided.
- A trial that's made permanent ends that day, which frees the rest of its days for another.
- A trial that's ended early is listed as running until midnight, and then goes into the history.
- A trial can't be ended early on its last day, since it lapses that night anyway.
- The book for a future date shows what will apply if nothing more is decided.
- A rule that a steward writes into the book applies from that day. After that, only a trial changes its wording.
- A housemate can propose a whole new rule. If its trial lapses, there's no such rule again.
- If an earlier build gave two rules one name, no new rule can have it until one is renamed or retired.
- A new or changed name, for a person or a rule, is refused if it has a direction control, with "Remove the hidden characters from this name." One that's blank has the message for that.
- A name that's already saved stays, even if it has a namesake or a direction control. It's left alone by a new topic, a second invitation, a new role for someone in the house, and saving it unchanged. If a newcomer's needs a number when they're let in, it loses its direction controls.
- A rule's name and topic are labels, so renaming it shows on every date.
- Two names are the same if they differ only in case, spacing or invisible characters. README.md lists the spaces and the invisible characters.
- A retired rule leaves the book that day, for good, and keeps its history. It can't be retired while it has a waiting proposal, or a trial today or later.
- How a trial is going counts each housemate once, by their latest note.
- "In place of" is the last wording to have been made permanent, or else the original if it had been written in. That's as of today for a waiting proposal, as of its own days for a trial, and as of the day it was settled for one that never ran.
- Two wordings are the same if they differ only by invisible characters, or by spaces at their ends. Case counts, and so does the spacing inside them, where U+2800 is a plain space.
- A proposal has to differ from the rule's standing wording when it's made or changed. It may repeat another proposal for its rule, and each form then says what became of the latest with that wording. Edit leaves out the one that's being edited. "Propose a new rule" goes by the rule that the typed name would carry on, so it says nothing under a name that would be refused.
- Starting or booking a proposal is refused while its wording is the rule's standing wording, with "That's what the rule already says." That goes by today, whatever the first day. The proposal stays waiting, and a trial that's already booked is left alone.
- A rule's name has up to 60 characters, its wording 600, and a note or a reason 1,000.
- A name, a wording or a note can't be blank, which is to have only spaces and invisible characters. One that was saved earlier stays, but a form that edits it has to fill it in. A blank reason is shown as none.
- People can change their own names, which then show on all that they've written. The first steward is called "Steward" until they do.
- The header cuts a long name short with an ellipsis, and the house's name too if there's no room for it.
- Someone whose name is taken gets a number, as in "Sam (2)", when they choose it or are let in. A closed account keeps its name.
- Inviting someone again sends a new link, and leaves their role alone.
- Closing someone's account signs them out. Their proposals, backing and notes stay, and so do the invitations that they sent.
- A rule's page shows the wording that it was written in with, even if that never applied for a day.
- History's search finds a row by its rule, wording, proposer and outcome, the steward's reason, and either date under When, as written there. Each word that's typed has to be somewhere in those, so "Mon 1 Mar" finds "Mon 15 Mar" too.
- On a phone, "About to lapse" is above the book.

### News
- News has the items of the last 30 days, counting today, newest day first. Each has its date, its rule's name, and a link to its proposal or rule. These are the only items:
  - A proposal is made, with its author and wording, or declined, with the remark.
  - A rule is written in, with its wording, or retired.
  - A trial begins, dated its first day, with its wording and the last day that was first planned.
  - A trial is given more days, with its wording and the new last day. Each time is an item of its own.
  - A trial is made permanent, with its wording.
  - A trial has lapsed or was ended early, dated the day after its last. It gives the book's wording for that day, or says that there's no such rule. If another trial begins that day, it says so.
- Every item is unread for each person, apart from the making of their own proposal, until they press "Mark all as read". That marks just the items that their page was showing. The navigation counts the unread ones.
- A new housemate, or a house from before there was News, starts with the last 30 days unread.
- An item follows later changes, such as a reworded proposal or a new name, and doesn't become unread again.
- Times of day aren't kept. So within a day, the trials that ended overnight count as oldest, and the rest go by when their proposal or rule was made.

### The morning mail
- Each date has one round, at the first moment when the server is running and it's 08:00 or later at the house. Whoever has nothing due then waits for the next day.
- A mail first warns of each trial that's about to lapse, with its wording, last day, tally and link. Stewards get that on each of those days, and others only while they have no note on that trial.
- It then gives their unread items that no earlier mail covered, oldest day first, with links. Beyond 20, it gives the newest 20 and counts the rest, which are then covered too.
- Its subject is "A trial is about to lapse" if it has a warning, and otherwise "News from your house's rule book".
- If the relay is down, a mail is tried until midnight. It says what's true when it's sent, and is dropped for the day if a try finds nothing left, or that the person may no longer be mailed.
- A missed day's mail is never sent, and nor is one that the relay refuses for good. Its items go in the next one.
- No round is held until mail is set up. A mail that's printed in the terminal counts as sent.
- Each person's mail starts on. They turn it off or on under Your account, and each mail says so.

### Settled by the owner
- Proposing a new rule, or writing one in, carries on the unretired rule of that name if that isn't in today's book and has no waiting proposal or booked trial. Otherwise it's refused.
- A proposal leaves such a rule's name and topic as they were. Writing it in sets them, and its earlier tries are still in place of no rule, even one that was dropped earlier that day.
- A move to a time zone where it's already tomorrow ends today at once. So it's refused if an undecided trial would lapse, whether that's running or booked, and none of the form is saved. Going back by 24 hours or more takes two steps.
- Ending a trial early takes effect at midnight. Today becomes its last day, and the next trial can begin tomorrow.
- A trial can't be made permanent after its last day. Anyone can propose the same wording again.
- The proposer picks a trial's length, and may ask for a first day. The steward picks the first day.
- A trial's wording is locked as soon as the steward starts or books it. Until its first day it can be called off.
- A proposal that's declined or withdrawn during a trial that's later made permanent stays "in place of" the wording that stood on the day it was settled. If both happen on the same day, that's the newly permanent wording.
- A steward may start and keep their own proposal.
- The app follows the server's clock, even if that's set back. A lapsed trial can then be made permanent, which changes the book for good on the days since.
- A steward may retire a rule and write it in again at once, with other wording. The two have separate histories.
- One person can make 50 proposals in a day, and have 300 notes on a trial. Nothing limits or deletes what builds up over months.
- Names with look-alike letters from another alphabet count as different.
- An item that has left the News isn't mailed, even if no mail has covered it.
- If it's unknown twice whether the relay took a mail, there's no third try that day. Its items go in the next mail.
- More days that would reach a booked trial are refused, with that trial's dates. Calling it off is final.
- With the server's clock set back, more days can bring back a lapsed trial, whose second lapse may not be mailed.
- A mail's two tries may come a second apart.
- A steward's direct call can make someone a newcomer again, who may then take any name.
