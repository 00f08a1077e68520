# House Rules on Trial

A shared home's rule book, where changes run as dated experiments. Any housemate proposes new wording, the steward starts the trial, and everyone leaves notes. After its last day the old wording returns by itself, unless the steward has made the new one permanent. If it's too soon to tell, a steward can give it more days. You can read the book as of any date, which for a future one is what will apply if nothing more is decided. You can also see what's about to lapse, and search what has already been tried. A News page and a morning mail tell the house what has changed. NOTES.md has the rules that this page leaves out.

## Starting it
    ADMIN_EMAIL=you@example.com ADMIN_PASSWORD=… stet run --watch

Open http://127.0.0.1:8081 and sign in with those, as the steward. Set the time zone under House and your name under Your account, and write in the rules that you already have. Then invite your housemates, or let them in once they've joined. Until mail is set up, it's printed in the terminal. The server also starts with no settings, but then there's no steward to let anyone in. Any steward can demote another, or close their account.

The morning mail goes at 08:00 in the house's time zone, to everyone who has a warning or unread news that hasn't been mailed. Each person's starts on, and they can turn it off under Your account. **If a crash or a lost reply leaves it unknown whether the relay took a mail, it may come twice.** If that happens to both tries there's no third, and its items go in the next day's mail.

To check a change, run `stet prove --thorough` and `stet test --thorough --scripts`. The tests and `--watch` need Node 22.15 or later, and a few tests need Chromium.

## Characters that nobody can see
These don't make a name a new one, and text that has nothing else is blank. Two wordings are the same if they differ only by invisible characters, or by spaces at their ends. Case counts in a wording, and so does the spacing inside it, where U+2800 is a plain space.
- **Spaces** are U+0009 to U+000D, U+0020, U+0085, U+00A0, U+1680, U+2000 to U+200A, U+2028, U+2029, U+202F, U+205F, U+2800 and U+3000. In a name, a run of them counts as one space, or as none at either end.
- **Invisible characters** are U+00AD, U+034F, U+061C, U+115F, U+1160, U+17B4, U+17B5, U+180B to U+180F, U+200B to U+200F, U+202A to U+202E, U+2060 to U+206F, U+3164, U+FE00 to U+FE0F, U+FEFF, U+FFA0, U+FFF0 to U+FFFC, U+1BCA0 to U+1BCA3, U+1D173 to U+1D17A and U+E0000 to U+E0FFF. They count as nothing.
- **Direction controls** are the invisible U+202A to U+202E and U+2066 to U+2069, which can make a name read backward. A person's or a rule's new name can't have one.

A font may hide other characters, and those count as they would if they showed. Two gaps are left among the listed ones, which count as nothing and aren't refused: the direction marks U+200E, U+200F and U+061C can reorder a name's digits or right-to-left letters, and a font may draw the Hangul fillers U+115F, U+1160, U+3164 or U+FFA0 as a space. Whatever an earlier build saved stays as it was.

## Limits
- One server is one house, which may have several stewards.
- A trial lasts from 1 to 90 days, counting its first and its last, and any more days that it's given. It begins today, or up to 365 days ahead.
- A rule's name has up to 60 characters, its wording 600, and a note or a reason 1,000.
- One person can make 50 proposals in a day, and have 300 notes on a trial. Nothing limits or deletes what builds up over months.
- More days that would reach a booked trial are refused. Calling that trial off is final, so its wording has to be proposed again.
- The app follows the server's clock, even if that's set back. A lapsed trial can then be made permanent, which changes the book for good on the days since. More days can bring one back too, and its second lapse may not be mailed.
- A mail's two tries may come a second apart, so a brief fault in the relay can use up both.
- A steward's direct call can make someone a newcomer again, though the page doesn't offer that. They may then take any name, which shows on all that they've written.

## What's proved
About a rule's wording, for any trials and any day (src/promises.stet and src/timeline.stet):
- No two trials of a rule cover the same day, and a trial is only refused for overlapping if it really would.
- A trial's wording applies on each of its days. Afterward the previous wording applies, unless the trial was made permanent.
- The wording that a trial is "in place of" comes back on the next day that has no trial, unless a trial is made permanent first, or the rule is written in or retired.
- A retired rule has no wording from the day that it's retired.
- A trial can be made permanent on any of its days until it's decided, and never once it has lapsed.
- Giving more days takes no day from any trial, and never brings back one that has lapsed.

About every change that the server saves, by any route (src/state.stet, src/guards.stet and src/links.stet):
- A trial is never reworded or erased, and its first day and its decision never change. It has the wording of its proposal, and is first planned for as many days as were proposed.
- Its planned last day only moves later, to 90 days at most. Only a steward moves it, on one of its days, while it has no decision. Each move is recorded with who made it, the date, and the last day before and after, and no record is changed or erased.
- Each started proposal has exactly one trial, and there are no others. No proposal waits on a retired rule.
- Nothing changes which wording applied before today, or which wording a trial would have replaced then. A rule is only written in if it has no wording for today or any later day.
- No change makes a trial lapse, not even a new time zone.
- No proposal is made, changed or started with the wording that stands that day. Telling which wordings are the same is only tested.
- Only a steward puts wording in the book, answers a proposal, decides a trial or sets up the house.
- Only housemates propose, back proposals and leave notes, and only in their own names. Only its author rewords or withdraws a proposal, or deletes a note.
- Nobody backs their own proposal. Changing a proposal clears its backers, and nothing else takes away another person's backing.
- Proposing, withdrawing, declining and deciding are dated that day, and are in the name of whoever did them.
- No rule is given another's name, unless that one is retired, and no name or wording is made blank. No person or rule is given a new name that has a direction control. Telling which names are the same, and which characters are spaces, invisible or direction controls, is only tested.
- Notes change only on their trial's days.
- Nobody makes more than 50 proposals in a day, or adds a note beyond their 300th on a trial.
- Only a person themselves marks their news as read, or turns their mail off or on. Once it's recorded that an item was read or mailed, or that a date has had its mail, that's never erased.

About single calls (the claims on each, in src/book.stet, cards.stet, trials.stet, rules.stet, proposals.stet, notes.stet and names.stet):
- Any housemate can ask for the book on any day, and anyone else is refused. It has just the rules that apply that day, each with that day's wording and that day's trial.
- Every proposal has a card, which is the summary that the screens show of it. A trial's card has its days and the wording that it replaces, and says that it's running, about to lapse, lapsed, called off or permanent just when it is. That each screen gets the right cards, made for today's date, is only tested.
- A start is accepted just when a steward asks, the proposal is waiting as they saw it, its wording isn't the one that stands, its days are free, and it begins from today to 365 days ahead (and before the year 9999). The trial then begins on the chosen day.
- More days are accepted just when a steward asks, the trial is running with no decision, its rule isn't retired, and the new last day is later, leaves 90 days or fewer and reaches no other trial. That's then its last day, and no note changes.
- Writing in a rule and proposing a new one are accepted just when the rules here and in NOTES.md allow, so a name is only refused if it's blank, has a direction control or is in use. A rule that's written in has, that day, the name, topic and wording that the steward gave.
- Deciding, declining, withdrawing, backing and leaving a note are accepted just when the rules here and in NOTES.md allow. Each is then saved, though for a note that's only tested. Nobody declines or backs a proposal that has changed since they saw it.
- A newcomer whom a steward lets in then has a name that nobody else in the house has.

About news and the morning mail (the claims in src/items.stet, news.stet, digest.stet and morning_mail.stet):
- Any housemate can ask for the news, and anyone else is refused. No item is older than 30 days, counting today, or dated ahead.
- When an item says that a trial lapsed, was ended early or was made permanent, it gives the book's wording for the item's date, both in News and in the mail. After a lapse or an early end, it mentions another trial just if one covers that date. That the date is the right one is only tested.
- "Mark all as read" changes only the caller's marks, and only for the items that their page named.
- A morning mail is only written on its own date, for a housemate or steward who has accepted any invitation, has an open account and has the mail on. It's addressed to them alone. That it's stopped if this changes while it's being sent is only tested.
- A mail has no item that's recorded as read by that person, or as mailed to them. Recording those is only tested, so it isn't proved that an item is mailed just once.
- A date has one round of mail at most, and a person's mail isn't written again once two copies of it have been counted. That the count matches what the relay took, and that a mail which it took isn't sent again, are only tested. So it isn't proved that nobody gets a second or a third copy.

The compiler also checks that only `access.read_note`, which needs a housemate, can look inside a saved note, that no route gives a role except by `names.set_role`, and that no change skips its proof.

### Where the proofs stop
They begin once sign-in has said who is calling and today's date is known, and end at what the server saves, what it answers, and a mail's address and items. They don't cover the sentences on a screen or in a mail. Most say nothing about a call that panics, though that saves nothing. They take Stet's store on trust, and the server's clock too: setting that back reopens earlier days, and what's done on them lasts, even giving a lapsed trial more days.

## What's checked as it runs
Each rule about changes is also checked before every save. Rows that another build saved aren't covered by the proofs, so a new build checks the links between their proposals, trials and rules, and won't start if one is broken. The proofs about single calls rest on those links.

That nobody in the house has their name set to another's is checked before every save, and isn't proved. The proofs about people's own names go by their accounts.

## What's only tested
- Working out today's date in the house's time zone, and dating a note.
- That visitors, newcomers and closed accounts see nothing of the house by any other call, and that only stewards see email addresses and give roles.
- That the other fair requests are accepted, and save what was asked for: proposing new wording, rewording, deleting a note, renaming and retiring a rule, and changes to the house and accounts. So are what a proposal for a new rule saves, the words of a remark, and which message a refusal has.
- That an account keeps its role until a steward gives it another.
- That each backer counts once, and that a saved name stays until it's changed.
- The rest of what the screens are sent: a card's other stages, "In place of" for a proposal that never ran, a rule's wording over time, the suggested first day, the earlier proposals that a form compares its wording with, the list of times that a trial was given more days, and the notes and their tally.
- Which items the news has, their order, and which are unread. So is what the other items say, such as the last day in a trial's beginning and in its more days.
- That the mail goes at 08:00, that everyone who is due a mail gets it, its warnings and its text, and that it has none of a note's words. So is what happens when the relay is down, slow or silent.
- Two people acting at once, lost replies, crashes and restarts, and starting on an earlier build's data.
- All that the screens show.

## Reading the code
Start with src/trial.stet and src/timeline.stet, which work out the wording. src/rows.stet and src/state.stet have what's saved, and src/access.stet says who may see it. src/names.stet keeps people's names apart, and src/typed_text.stet checks what people type. src/items.stet works out the news, src/digest.stet writes a morning mail, and src/morning_mail.stet sends it. src/routes.stet lists the files whose queries and mutations the screens in site/src/ call. Both sides use share/. src/helpers/houses.tests builds the lived-in house that most page tests open, and src/model.tests compares the server with a plain diary over random weeks.

The page uses Stet's look, data table, prose diff, dialogs, menus, toasts, tooltips and combobox. It leaves out tabs, since each view has its own address; shortcuts, since a visit is only a few taps; and relative times, since everything goes by the house's date. The calendar of trials is drawn by hand, as Stet has no part for one.

## Putting it online
Stet's pages are experimental, and `stet doc KNOWN.pages` lists their known bugs.

For a hosting service, run `stet release --verify --target x86_64-linux-gnu` and then `stet deploy docker`, which adds a Dockerfile and out/backup. Ship everything in out/, and give it these settings. `stet doc DEPLOY BACKUPS` has the rest.
- HOST=0.0.0.0 serves other machines, and PORT is 8080 by default. HOSTS lists the names that people call it by, separated by commas, such as rules.example.com or a router's nas.lan or nas.fritz.box. The server refuses any other, apart from an address or a local name such as localhost.
- STET_BEHIND_PROXY=https says that a proxy in front of it handles TLS. With no proxy, as on a local network, set it to `none`. Passwords and cookies then travel unencrypted.
- DATA is the folder that it saves in, which has to be on a disk that lasts. After the first start, set DATA_THERE=1, so that it won't start empty if that disk is missing. Back it up with `out/backup --from FOLDER --to NEW_FOLDER`, and never with cp.
- ADMIN_EMAIL and ADMIN_PASSWORD add a steward. Use an address that's yours, since its mail can reset the password. If no steward can sign in, a new address adds another.
- SMTP is the mail relay's HOST:PORT, and SMTP_LOGIN is user:password@HOST if it needs a login. MAIL_FROM is the sender's address, and SITE_URL is where a mail's links lead. Without them there's no morning mail, though News still works.
