# Reviews

## 8 January 2027, at f84968c
One small bug. I found nothing wrong in the wording by date, in trials, in more days or in the mail.

### What I tried
- **The built server, with a relay of my own.** Ten starts at once, a repeated call, and a visitor and a housemate asking for more days. A relay that put off, refused, dropped or was slow over some people's mail, with a restart and a kill in the middle. A data file cut short, a linked data folder, and a second server on the same data.
- **Size.** Ten people, 366 trials of one rule with the longest text, and 3,000 of the longest notes on one trial. Each query that I timed took 0.1 s or less. That trial's page opened in 7 s, and the others in about 2 s or less.
- **The page, in Chromium and in scenes.** Typed and extreme dates, long words at three widths, random clicks, a lost reply, and forms and dialogs left open over midnight or someone else's change. More days together with a booked trial and with a new time zone. Joining while invited, closing an account whose page is open, and restarting once the first steward is closed or demoted.

### Bugs
**1. A character that shows as nothing gets past the rules on namesakes and blanks.** It's U+2800, the blank braille pattern, which is often pasted to make an empty name. Ann and Bo are housemates, and Dishes is in the book.

| Input | The right answer | What the program did |
|-|-|-|
| Under Your account, Bo changes his name to "Ann" followed by U+2800 | He gets a number, as he does with a zero-width space | It's saved with no number, and his notes and proposals read as Ann's |
| Bo proposes a new rule called "Dishes" followed by U+2800 | "There's already a rule called “Dishes”" | It's accepted. Once it's started, the book has two rules that read "Dishes", both on trial |
| U+2800 alone, as a person's name, a rule's name, a wording or a note | It's refused as blank | Each is saved. The book shows a rule with no wording to see |

NOTES.md says that two names are the same "if they differ only in case, spacing or invisible characters", and that a name, a wording or a note can't have "only spaces and invisible characters". The owner's exception is for look-alike letters, and this isn't one.

### For the owner to decide
1. **A name can be written backward.** U+202E (right-to-left override) followed by "nnA" gets no number, and Chromium shows it as "Ann" on that person's notes. Is that allowed, as look-alike letters are?
2. **With the server's clock set back, more days revive a lapsed trial.** Following the clock is settled, but that was before there were more days. A trial ran from 1 to 7 March, and its lapse was mailed on the 8th. On the 12th I set the clock to the 7th, gave it until the 14th, and put the clock right. The book for 9 March changed from the old wording to the trial's. Nobody was mailed when it lapsed again on the 15th.
3. **Making room for more days loses the booked trial** (the open question in NOTES.md). More days that reach a booked trial are refused, and NOTES.md suggests calling that one off. It then can't be booked for a later day: "This trial has already been started, so its proposal is locked." It has to be proposed and backed again, and News doesn't say that it was called off.
4. **Both tries of a mail can be used up in about a second.** The limit of two is settled. But when the relay hung up before its reply, the second try came one second after the first. So a brief fault can cost someone that day's mail, which may be a trial's last warning.
5. **History's search leaves out the steward's reasons,** though the table shows them. With a row that reads Sam: “Not after the cheesecake.”, a search for "cheesecake" finds nothing.

## 8 January 2027, at 505c545
A second review of the same code, where the first didn't look. Two small bugs, both on the page. I found no wrong wording, lost data or wrong mail.

### What I tried
- **Older builds' data.** Builds of 4b1dcf2, 11ba86b and cc25242 each saved a house, which this build then opened, with a note half typed in an open page and an invitation waiting. Nothing was lost. Each older build then refused the newer data, and left it whole.
- **Two years, a day at a time,** in a scene in Santiago's time zone, with 73 trials. The book was right every day, and the housemate whose mail I followed got each beginning, lapse and decision once. Also an invitation and a session that expire.
- **Size.** 40 people, 200 rules, 2,000 proposals and 20,000 notes. Each query that I timed took under 0.1 s, and the slowest page, News, opened in 1.3 s. A trial that was given more days 89 times in a day is told in order.
- **The page, in Chromium.** Eight open screens matched fresh ones after each of 28 rounds of random changes. Also typing through a reload or Back, editing in two tabs, "Compare word by word" on odd text, History's search, the time zone picker, joining, Back after signing out, and a session that ends under a dialog. I looked at dark mode and printing in scenes.
- **Accounts and settings.** Odd addresses, closing and reopening someone who's invited, an ADMIN_EMAIL that's already a member's, three forms of SITE_URL, and `stet run --watch`.
- **Not tried:** backups and the Dockerfile, since this copy of Stet lacks the tool behind `stet deploy`.

### Bugs
**1. On a phone, a steward can't see whom they're letting in.**
- **Input.** Charlotte joins as charlotte.jones@example.com. A stranger joins under the same name, as charlotte.jones@example.net. The steward opens House on a screen that's 390 pixels wide.
- **The right answer.** The steward can read each whole address. A newcomer may choose any name, so the confirmed address is all that tells them apart, and the page says "Only the people that you let in can read the rule book."
- **What it did.** Both rows read "Charlotte" and "charlotte.jones@exampl…", and look just alike. One press of "Let in" let the stranger read the book, with no question that gave the address. At 430 pixels these two addresses fit.

**2. Two of the three proposal forms don't say that a wording has been proposed before.** NOTES.md says that a proposal "may repeat an earlier proposal, and the form then says what became of that." Bo's "Before bed." for Dishes has been declined, and so has his new rule Pets, "No pets."

| Input | The right answer | What the program did |
|-|-|-|
| Ann proposes "Before supper." for Dishes, presses Edit, and changes it to "Before bed." | "Bo has proposed these very words. Declined on Fri 8 Jan.", as "Propose new wording" says | It says nothing, and saves it |
| Under "Propose a new rule", Ann enters Pets and "No pets." | The same, since this carries on Bo's rule | It says nothing, and saves it |

### For the owner to decide
1. **An invited steward isn't shown as one, so a steward who is removed can come back.** Sam invites a second address of his own as "Max", and picks "Make a steward". Tess, another steward, closes Sam's account. Her list marks Max only as "Invited". Sam then uses the link, is a steward again, and closes Tess's account. Should the list show an invited person's role, or should closing a steward end their invitations?
2. **Someone who is made a newcomer again can take a housemate's name.** The page doesn't offer that role, but the server accepts it from a steward's `people.set_role`. Ann then renamed herself "Bo" and got no number, so her earlier proposal read as Bo's. Should the server refuse that role for someone who has been let in?
3. **History's search misses a trial's first day,** as well as the reasons (5, above). With two rows that read "Mon 1 Mar to Fri 5 Mar", a search for "5 Mar" finds both, and one for "Mon 1 Mar" finds nothing.
