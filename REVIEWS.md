# Reviews

## 8 January 2027, at f84968c
One small bug. I found nothing wrong in the wording by date, in trials, in more days or in the mail.

### What I tried
- **The built server, with a relay of my own.** Ten starts at once, a repeated call, and a visitor and a housemate asking for more days. A relay that put off, refused, dropped or was slow over some people's mail, with a restart and a kill in the middle. A data file cut short, a linked data folder, and a second server on the same data.
- **Size.** Ten people, 366 trials of one rule with the longest text, and 3,000 of the longest notes on one trial. Each query that I timed took 0.1 s or less. That trial's page opened in 7 s, and the others in about 2 s or less.
- **The page, in Chromium and in scenes.** Typed and extreme dates, long words at three widths, random clicks, a lost reply, and forms and dialogs left open over midnight or someone else's change. More days together with a booked trial and with a new time zone. Joining while invited, closing an account whose page is open, and restarting once the first steward is closed or demoted.

### Bugs
**1. A character that shows as nothing gets past the rules on namesakes and blanks.** It's U+2800, the blank braille pattern, which is often pasted to make an empty name. Ann and Bo are housemates, and Dishes is in the book.

| Input | The right answer | What the program did |
|-|-|-|
| Under Your account, Bo changes his name to "Ann" followed by U+2800 | He gets a number, as he does with a zero-width space | It's saved with no number, and his notes and proposals read as Ann's |
| Bo proposes a new rule called "Dishes" followed by U+2800 | "There's already a rule called “Dishes”" | It's accepted. Once it's started, the book has two rules that read "Dishes", both on trial |
| U+2800 alone, as a person's name, a rule's name, a wording or a note | It's refused as blank | Each is saved. The book shows a rule with no wording to see |

NOTES.md says that two names are the same "if they differ only in case, spacing or invisible characters", and that a name, a wording or a note can't have "only spaces and invisible characters". The owner's exception is for look-alike letters, and this isn't one.

### For the owner to decide
1. **A name can be written backward.** U+202E (right-to-left override) followed by "nnA" gets no number, and Chromium shows it as "Ann" on that person's notes. Is that allowed, as look-alike letters are?
2. **With the server's clock set back, more days revive a lapsed trial.** Following the clock is settled, but that was before there were more days. A trial ran from 1 to 7 March, and its lapse was mailed on the 8th. On the 12th I set the clock to the 7th, gave it until the 14th, and put the clock right. The book for 9 March changed from the old wording to the trial's. Nobody was mailed when it lapsed again on the 15th.
3. **Making room for more days loses the booked trial** (the open question in NOTES.md). More days that reach a booked trial are refused, and NOTES.md suggests calling that one off. It then can't be booked for a later day: "This trial has already been started, so its proposal is locked." It has to be proposed and backed again, and News doesn't say that it was called off.
4. **Both tries of a mail can be used up in about a second.** The limit of two is settled. But when the relay hung up before its reply, the second try came one second after the first. So a brief fault can cost someone that day's mail, which may be a trial's last warning.
5. **History's search leaves out the steward's reasons,** though the table shows them. With a row that reads Sam: “Not after the cheesecake.”, a search for "cheesecake" finds nothing.
