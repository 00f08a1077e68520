# House Rules on Trial

This is a web app for a shared home's rule book, in which changes run as dated experiments. Any housemate proposes new wording, the house's steward starts the trial, and everyone leaves notes. After its last day the old wording returns by itself, unless the steward has made the new one permanent. If it's too soon to tell, a steward can give it more days.

You can read the book as of any date, which for a future one is what will apply if nothing more is decided. You can also see what's about to lapse, and search what has already been tried. A News page and a morning mail tell the house what has changed. NOTES.md has the rules that this page leaves out.

## A first trial
You need Stet, and Node 22.15 or later. Start the server from this folder, which also makes you the steward:

    ADMIN_EMAIL=sam@example.com ADMIN_PASSWORD=a-password stet run --watch

1. Open http://127.0.0.1:8081, and sign in with that address and password. The book is empty.
2. Press **Write in an agreed rule**. Enter `Dishes` as its name, pick Kitchen as its topic, enter `Within a day.` as its wording, and press **Add to the book**.
3. Press **Propose a change** beside Dishes. Enter `Before bed.` as the wording to try and `2` as the days on trial, and press **Propose it**.
4. Press **Start the trial…**, and then **Start it today**.
5. Go to **Rule book**. Dishes now reads "Before bed.", with "Day 1 of 2 · Lapses tomorrow night" under it.
6. Press the arrow to the right of the date, for the day after. That's the trial's last day, so Dishes still reads "Before bed."
7. Press the arrow again. The trial will have lapsed by then, so Dishes reads "Within a day." once more.

Ctrl-C stops the server. What you entered is in the folder data/, so delete that to start afresh.

## Setting up your own house
Start it with an address that's yours and a password of your own. Without those two settings it still starts, but there's no steward to let anyone in. Set the time zone under House and your name under Your account, and write in the rules that you already have. Then invite your housemates, or let them in once they've joined. Any steward can demote another, or close their account.

The morning mail goes at 08:00 in the house's time zone, to everyone who has a warning or unread news that hasn't been mailed. Each person's starts on, and they can turn it off under Your account. **If a crash or a lost reply leaves it unknown whether the relay took a mail, it may come twice.** If that happens to both tries there's no third, and its items go in the next day's mail. Until mail is set up, `stet run` prints it in the terminal.

## What's proved, and what's only tested
The compiler proves the house's main promises, for every input:
- A trial's wording applies on each of its days, and the previous wording then returns unless the trial was made permanent.
- A rule never has two trials on the same day, and nobody can reword or erase a trial.
- Nothing that anyone does changes which wording applied on an earlier day.
- Only a steward puts wording in the book or decides a trial. Nobody proposes, backs or leaves a note in someone else's name.
- A morning mail is only written for someone in the house who has it on, and is addressed to them alone.

The proofs take sign-in, Stet's store and the server's clock on trust. Only tests cover the screens, the words of a mail, working out today's date in the house's time zone, and telling which names or wordings are the same. What happens in a crash is only tested too, and for most calls so is keeping outsiders out. [The last section](#the-proofs-and-tests-in-detail) gives the whole of both lists.

## Limits
- One server is one house, which may have several stewards.
- A trial lasts from 1 to 90 days, counting its first and its last, and any more days that it's given. It begins today, or up to 365 days ahead.
- A rule's name has up to 60 characters, its wording 600, and a note or a reason 1,000.
- One person can make 50 proposals in a day, and have 300 notes on a trial. Nothing limits or deletes what builds up over months.
- More days that would reach a booked trial are refused. Calling that trial off is final, so its wording has to be proposed again.
- The app follows the server's clock, even if that's set back. A lapsed trial can then be made permanent, which changes the book for good on the days since. More days can bring one back too, and its second lapse may not be mailed.
- A mail's two tries may come a second apart, so a brief fault in the relay can use up both.
- A steward's direct call can make someone a newcomer again, though the page doesn't offer that. They may then take any name, which shows on all that they've written.

## Characters that nobody can see
These don't make a name a new one, and text that has nothing else is blank. Two wordings are the same if they differ only by invisible characters, or by spaces at their ends. Case counts in a wording, and so does the spacing inside it, where U+2800 is a plain space.
- **Spaces** are U+0009 to U+000D, U+0020, U+0085, U+00A0, U+1680, U+2000 to U+200A, U+2028, U+2029, U+202F, U+205F, U+2800 and U+3000. In a name, a run of them counts as one space, or as none at either end.
- **Invisible characters** are U+00AD, U+034F, U+061C, U+115F, U+1160, U+17B4, U+17B5, U+180B to U+180F, U+200B to U+200F, U+202A to U+202E, U+2060 to U+206F, U+3164, U+FE00 to U+FE0F, U+FEFF, U+FFA0, U+FFF0 to U+FFFC, U+1BCA0 to U+1BCA3, U+1D173 to U+1D17A and U+E0000 to U+E0FFF. They count as nothing.
- **Direction controls** are the invisible U+202A to U+202E and U+2066 to U+2069, which can make a name read backward. A person's or a rule's new name can't have one.

A font may hide other characters, and those count as they would if they showed. Two gaps are left among the listed ones, which count as nothing and aren't refused: the direction marks U+200E, U+200F and U+061C can reorder a name's digits or right-to-left letters, and a font may draw the Hangul fillers U+115F, U+1160, U+3164 or U+FFA0 as a space. Whatever an earlier build saved stays as it was.

## Putting it online
Stet's web pages are experimental, and have been tried mostly in Chromium. So try the app in the browsers that your housemates use.

Run `stet release --verify --target x86_64-linux-gnu`, copy everything in out/ to the machine, and run `out/main` there with these settings. For a hosting service, `stet deploy docker` then adds a Dockerfile, if your copy of Stet has the tool for that.
- HOST=0.0.0.0 serves other machines, and PORT is 8080 by default. HOSTS lists the names that people call it by, separated by commas, such as rules.example.com or a router's nas.lan or nas.fritz.box. The server refuses any other, apart from an address or a local name such as localhost.
- STET_BEHIND_PROXY=https says that a proxy in front of it handles TLS. With no proxy, as on a local network, set it to `none`. Passwords and cookies then travel unencrypted.
- DATA is the folder that it saves in, which has to be on a disk that lasts. After the first start, set DATA_THERE=1, so that it won't start empty if that disk is missing.
- ADMIN_EMAIL and ADMIN_PASSWORD add a steward. Use an address that's yours, since its mail can reset the password. If no steward can sign in, a new address adds another.
- SMTP is the mail relay's HOST:PORT, and SMTP_LOGIN is user:password@HOST if it needs a login. MAIL_FROM is the sender's address, and SITE_URL is where a mail's links lead. Without them there's no morning mail, though News still works.

### Backups
Everything that the house has saved is in the DATA folder, and nothing backs it up by itself. Keep copies on another machine, and take one before you move to a new build.
- To take one, stop the server, copy the whole folder, and start it again. **Never copy the folder while the server is running.**
- To take one without stopping, run `out/backup --from FOLDER --to NEW_FOLDER`. `stet deploy backup` writes that program, if your copy of Stet has it.
- To restore one, stop the server, and start it with DATA set to a fresh copy of the backup. Whatever was saved after the backup is lost.

## Working on the code
To check a change, run `stet prove --thorough` and `stet test --thorough --scripts`. A few tests need Chromium. AGENTS.md has the habits to keep.

- Start with src/trial.stet and src/timeline.stet, which work out the wording.
- src/rows.stet and src/state.stet have what's saved, and src/access.stet says who may see it.
- src/typed_text.stet checks what people type, and src/names.stet keeps their names apart.
- src/items.stet works out the news, src/digest.stet writes a morning mail, and src/morning_mail.stet sends it.
- src/routes.stet lists the files whose queries and mutations the screens in site/src/ call. Both sides use share/.
- The tests are beside the code, and what they share is in src/helpers/. src/model.tests compares the server with a plain diary over random weeks.

The page uses Stet's look, data table, prose diff, dialogs, menus, toasts, tooltips and combobox. It leaves out tabs, since each view has its own address; shortcuts, since a visit is only a few taps; and relative times, since everything goes by the house's date. The calendar of trials is drawn by hand, as Stet has no part for one.

## The proofs and tests in detail

### Proved of a rule's wording
These hold for any trials and any day. The claims are in src/promises.stet and src/timeline.stet.
- No two trials of a rule cover the same day, and a trial is only refused for overlapping if it really would.
- A trial's wording applies on each of its days. Afterward the previous wording applies, unless the trial was made permanent.
- The wording that a trial is "in place of" comes back on the next day that has no trial, unless a trial is made permanent first, or the rule is written in or retired.
- A retired rule has no wording from the day that it's retired.
- A trial can be made permanent on any of its days until it's decided, and never once it has lapsed.
- Giving more days takes no day from any trial, and never brings back one that has lapsed.

### Proved of every saved change
These hold for every route, including any that's added later. The rules are in src/state.stet, guards.stet and links.stet.
- A trial is never reworded or erased, and its first day and its decision never change. It has the wording of its proposal, and is first planned for as many days as were proposed.
- Its planned last day only moves later, to 90 days at most. Only a steward moves it, on one of its days, while it has no decision. Each move is recorded with who made it, the date, and the last day before and after, and no record is changed or erased.
- Each started proposal has exactly one trial, and there are no others. No proposal waits on a retired rule.
- Nothing changes which wording applied before today, or which wording a trial would have replaced then. A rule is only written in if it has no wording for today or any later day.
- No change makes a trial lapse, not even a new time zone.
- No proposal is made, changed or started with the wording that stands that day. Telling which wordings are the same is only tested.
- Only a steward puts wording in the book, answers a proposal, decides a trial or sets up the house.
- Only housemates propose, back proposals and leave notes, and only in their own names. Only its author rewords or withdraws a proposal, or deletes a note.
- Nobody backs their own proposal. Changing a proposal clears its backers, and nothing else takes away another person's backing.
- Proposing, withdrawing, declining and deciding are dated that day, and are in the name of whoever did them.
- No rule is given another's name, unless that one is retired, and no name or wording is made blank. No person or rule is given a new name that has a direction control. Telling which names are the same, and which characters are spaces, invisible or direction controls, is only tested.
- Notes change only on their trial's days.
- Nobody makes more than 50 proposals in a day, or adds a note beyond their 300th on a trial.
- Only a person themselves marks their news as read, or turns their mail off or on. Once it's recorded that an item was read or mailed, or that a date has had its mail, that's never erased.

### Proved of single calls
Each claim is on its call, in src/book.stet, cards.stet, trials.stet, rules.stet, proposals.stet, notes.stet or names.stet.
- Any housemate can ask for the book on any day, and anyone else is refused. It has just the rules that apply that day, each with that day's wording and that day's trial.
- Every proposal has a card, which is the summary that the screens show of it. A trial's card has its days and the wording that it replaces, and says that it's running, about to lapse, lapsed, called off or permanent just when it is. That each screen gets the right cards, made for today's date, is only tested.
- A start is accepted just when a steward asks, the proposal is waiting as they saw it, its wording isn't the one that stands, its days are free, and it begins from today to 365 days ahead (and before the year 9999). The trial then begins on the chosen day.
- More days are accepted just when a steward asks, the trial is running with no decision, its rule isn't retired, and the new last day is later, leaves 90 days or fewer and reaches no other trial. That's then its last day, and no note changes.
- Writing in a rule and proposing a new one are accepted just when the rules here and in NOTES.md allow, so a name is only refused if it's blank, has a direction control or is in use. A rule that's written in has, that day, the name, topic and wording that the steward gave.
- Deciding, declining, withdrawing, backing and leaving a note are accepted just when the rules here and in NOTES.md allow. Each is then saved, though for a note that's only tested. Nobody declines or backs a proposal that has changed since they saw it.
- A newcomer whom a steward lets in then has a name that nobody else in the house has.

### Proved of news and the morning mail
The claims are in src/items.stet, news.stet, digest.stet and morning_mail.stet.
- Any housemate can ask for the news, and anyone else is refused. No item is older than 30 days, counting today, or dated ahead.
- When an item says that a trial lapsed, was ended early or was made permanent, it gives the book's wording for the item's date, both in News and in the mail. After a lapse or an early end, it mentions another trial just if one covers that date. That the date is the right one is only tested.
- "Mark all as read" changes only the caller's marks, and only for the items that their page named.
- A morning mail is only written on its own date, for a housemate or steward who has accepted any invitation, has an open account and has the mail on. It's addressed to them alone. That it's stopped if this changes while it's being sent is only tested.
- A mail has no item that's recorded as read by that person, or as mailed to them. Recording those is only tested, so it isn't proved that an item is mailed just once.
- A date has one round of mail at most, and a person's mail isn't written again once two copies of it have been counted. That the count matches what the relay took, and that a mail which it took isn't sent again, are only tested. So it isn't proved that nobody gets a second or a third copy.

The compiler also checks that only `access.read_note`, which needs a housemate, can look inside a saved note, that no route gives a role except by `names.set_role`, and that no change skips its proof.

### Where the proofs stop
They begin once sign-in has said who is calling and today's date is known, and end at what the server saves, what it answers, and a mail's address and items. They don't cover the sentences on a screen or in a mail. Most say nothing about a call that panics, though that saves nothing. They take Stet's store on trust, and the server's clock too: setting that back reopens earlier days, and what's done on them lasts, even giving a lapsed trial more days.

### Checked as it runs
Each rule about changes is also checked before every save. Rows that another build saved aren't covered by the proofs, so a new build checks the links between their proposals, trials and rules, and won't start if one is broken. The proofs about single calls rest on those links.

That nobody in the house has their name set to another's is checked before every save, and isn't proved. The proofs about people's own names go by their accounts.

### Only tested
- Tests check today's date in the house's time zone, and the date that a note is given.
- They check that visitors, newcomers and closed accounts see nothing of the house by any other call, and that only stewards see email addresses and give roles.
- They check that the other fair requests are accepted, and save what was asked for. Those are proposing new wording, rewording, deleting a note, renaming and retiring a rule, and changes to the house and accounts. They also check what a proposal for a new rule saves, the words of a remark, and which message a refusal has.
- They check that an account keeps its role until a steward gives it another, that each backer counts once, and that a saved name stays until it's changed.
- They check the rest of what the screens are sent. That's a card's other stages, "In place of" for a proposal that never ran, a rule's wording over time, the suggested first day, the earlier proposals that a form compares its wording with, the list of times that a trial was given more days, and the notes and their tally.
- They check which items the news has, their order, and which are unread. They also check what the other items say, such as the last day in a trial's beginning and in its more days.
- They check that the mail goes at 08:00 to everyone who is due one, its warnings and its text, and that it has none of a note's words. They try it with a relay that's down, slow or silent.
- They try two people acting at once, lost replies, crashes and restarts, and starting on an earlier build's data.
- They read back what the screens show.
