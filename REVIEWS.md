# Reviews

## 2027-01-09, after "On the house"

### Bugs, worst first

**1. A yes goes to words that the customer never heard, if they change during the call but before Yes is ticked.**
- Input: with a $100 limit, a mechanic adds "Rear wheel" at $150, with the words "New wheel". The counter presses Call and reads that out. While the customer thinks it over, the mechanic changes the words to "Used wheel". A second later the counter ticks Yes, and presses "Save the call".
- Right answer: the caller is stopped and told to ask again. NOTES.md says of a repair, "If its name, price or words change before the call is saved, the customer has to be asked again." The owner's ticket on words (commit 75af4c3) calls it a fault when they change "during the call or after it" and the yes stands. A new name or price at that same moment does stop the save, with "That wasn't saved, because this has changed since you opened it."
- What it did: it saved the call at the first press, as a yes to "Used wheel" at $150, and the mechanic could start and finish the repair. The row's small gray text changed and the history gained a line, but nothing warned the caller. It's the same if the words change 20 seconds before the tick.

**2. The search misses a customer whose phone number is typed with other punctuation than at check-in.**
- Input: check a bicycle in with the phone number `5035550177`, or `(503) 555-0177`. As counter staff, search Tickets for `503-555-0177`.
- Right answer: that ticket. It's the same number, written in an ordinary way, and the counter can't know how a colleague typed it. No document promises this, but the search does find `(503) 555-0177` by `5035550177`, so staff would take a miss to mean that there's no ticket.
- What it did: "No results". `555-0177` doesn't find `5035550177` either, and `555-0199` doesn't find `503.555.0199`.

### For the owner to decide
Each of these was seen, and is within the written rules.
- **A gift can be taken back, though the page says that it can't.** With a $50 limit, "Cable" at $8 is put on the house and finished. A mechanic reopens it, marks it as not started, removes it, adds "Cable" at $8 and finishes that. The customer owes $8 with no call, and only the history shows the gift. Should a repair on the house be removable?
- **A gift that's renamed takes its last price along.** "Cable" at $8 is put on the house, renamed "Rear wheel" and finished. It counts as $8 given, and "Rear wheel" is then suggested at $8. Should a gift keep its name?
- **A gift can still wait for a call.** One below an unanswered repair is on the call list at $0.00, which is the open question in NOTES.md. So is one that the customer was undecided about, even as the only repair, so the bicycle waits for a call about $0.00.
- **A gift can leave a call that's under way hard to save.** The caller ticks No for "Cable", and a mechanic puts it on the house and starts it. The screen says "Ask the customer again", but then refuses the answer, since the work has begun. "Save the call" is disabled, for the call's other answers too, until the caller presses an answer twice to take it off. Nothing says to do that.
- **"Mark as not started" lets a bicycle go home half done.** It leaves no mark, even on a repair that was stopped part-way and begun again, and the hand-back is accepted. The owner asked for no mark.
- **Mechanics can read a phone number that's typed in a call's note,** such as "Ring my wife on 555-0199". The Note field doesn't say so.
- **A note alone is dropped without asking** when the caller leaves the call screen by a link. An answer or a new limit is asked about.
- **An exact name can be crowded out of the suggestions.** After six newer repairs such as "Chain lube" and "Chainring", typing "Chain" doesn't offer the finished "Chain".

### Also tried, with nothing wrong
- On the page: a gift with a lost reply, offline, pressed twice, and with the repair repriced, removed or handed back while its question was up. Also an edit that's overtaken by a gift or by another edit, a hand-back during a call, Back and reload in the forms, odd ways of typing an amount, a German and an Arabic browser, and the printed receipt.
- On the built server: a visitor's requests, invitations to addresses that are taken, invisible and control characters in names, extreme ticket and page numbers, and 90 gifts and finishes at once on one ticket.
- Its data: a restart, a kill just after a gift, a second server on the same folder, and a data file cut short. The last two are refused with a clear message.
- Size: with 300 open tickets of 100 jobs each, the workshop, the call list, the search and the suggestions each answered in under 40 ms. The 256 MiB limit that README.md names wasn't tried.
