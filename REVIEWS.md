# Reviews
The four bugs below have been fixed, and so has the ticked No that was dropped. The owner has left the other points as built.

## 2027-01-09, after "On the house"

### Bugs, worst first

**1. A yes goes to words that the customer never heard, if they change during the call but before Yes is ticked.**
- Input: with a $100 limit, a mechanic adds "Rear wheel" at $150, with the words "New wheel". The counter presses Call and reads that out. While the customer thinks it over, the mechanic changes the words to "Used wheel". A second later the counter ticks Yes, and presses "Save the call".
- Right answer: the caller is stopped and told to ask again. NOTES.md says of a repair, "If its name, price or words change before the call is saved, the customer has to be asked again." The owner's ticket on words (commit 75af4c3) calls it a fault when they change "during the call or after it" and the yes stands. A new name or price at that same moment does stop the save, with "That wasn't saved, because this has changed since you opened it."
- What it did: it saved the call at the first press, as a yes to "Used wheel" at $150, and the mechanic could start and finish the repair. The row's small gray text changed and the history gained a line, but nothing warned the caller. It's the same if the words change 20 seconds before the tick.

**2. The search misses a customer whose phone number is typed with other punctuation than at check-in.**
- Input: check a bicycle in with the phone number `5035550177`, or `(503) 555-0177`. As counter staff, search Tickets for `503-555-0177`.
- Right answer: that ticket. It's the same number, written in an ordinary way, and the counter can't know how a colleague typed it. No document promises this, but the search does find `(503) 555-0177` by `5035550177`, so staff would take a miss to mean that there's no ticket.
- What it did: "No results". `555-0177` doesn't find `5035550177` either, and `555-0199` doesn't find `503.555.0199`.

### For the owner to decide
Each of these was seen, and is within the written rules.
- **A gift can be taken back, though the page says that it can't.** With a $50 limit, "Cable" at $8 is put on the house and finished. A mechanic reopens it, marks it as not started, removes it, adds "Cable" at $8 and finishes that. The customer owes $8 with no call, and only the history shows the gift. Should a repair on the house be removable?
- **A gift that's renamed takes its last price along.** "Cable" at $8 is put on the house, renamed "Rear wheel" and finished. It counts as $8 given, and "Rear wheel" is then suggested at $8. Should a gift keep its name?
- **A gift can still wait for a call.** One below an unanswered repair is on the call list at $0.00, which is the open question in NOTES.md. So is one that the customer was undecided about, even as the only repair, so the bicycle waits for a call about $0.00.
- **A gift can leave a call that's under way hard to save.** The caller ticks No for "Cable", and a mechanic puts it on the house and starts it. The screen says "Ask the customer again", but then refuses the answer, since the work has begun. "Save the call" is disabled, for the call's other answers too, until the caller presses an answer twice to take it off. Nothing says to do that.
- **"Mark as not started" lets a bicycle go home half done.** It leaves no mark, even on a repair that was stopped part-way and begun again, and the hand-back is accepted. The owner asked for no mark.
- **Mechanics can read a phone number that's typed in a call's note,** such as "Ring my wife on 555-0199". The Note field doesn't say so.
- **A note alone is dropped without asking** when the caller leaves the call screen by a link. An answer or a new limit is asked about.
- **An exact name can be crowded out of the suggestions.** After six newer repairs such as "Chain lube" and "Chainring", typing "Chain" doesn't offer the finished "Chain".

### Also tried, with nothing wrong
- On the page: a gift with a lost reply, offline, pressed twice, and with the repair repriced, removed or handed back while its question was up. Also an edit that's overtaken by a gift or by another edit, a hand-back during a call, Back and reload in the forms, odd ways of typing an amount, a German and an Arabic browser, and the printed receipt.
- On the built server: a visitor's requests, invitations to addresses that are taken, invisible and control characters in names, extreme ticket and page numbers, and 90 gifts and finishes at once on one ticket.
- Its data: a restart, a kill just after a gift, a second server on the same folder, and a data file cut short. The last two are refused with a clear message.
- Size: with 300 open tickets of 100 jobs each, the workshop, the call list, the search and the suggestions each answered in under 40 ms. The 256 MiB limit that README.md names wasn't tried.

## 2027-01-09, a second look
The code is the same as in the review above, so its bugs still stand, and these are numbered after them.

### Bugs, worst first

**3. A yes goes to a price that the customer never heard, if it rises while the caller is signing in again.**
- Input: with a $100 limit, a mechanic adds "Wheel" at $150. The counter presses Call and reads that out. Their session then ends, as each one does 30 days after its sign-in, however busy it is. While the sign-in form hides the call, the mechanic raises the wheel to $200. The caller signs in again, which brings the same call back, ticks Yes and presses "Save the call".
- Right answer: the caller is stopped and told to check. NOTES.md says of a repair, "If its name, price or words change before the call is saved, the customer has to be asked again." The same rise does stop the save if the session doesn't end, or if it comes just before the end.
- What it did: it saved a yes to $200 at the first press. The row showed $200.00 and the history had the rise, but nothing warned the caller. A repair that's found at that moment doesn't stop the save either. This is rare, since the change has to come while the caller is signed out.

**4. On a shared computer, a mechanic can get a customer's phone number by pressing Back.**
- Input: check "Dee" in with the phone number `555-0188`. As counter staff, search Tickets for `555-0188`, open Dee's ticket, go to Calls and sign out. Sign in as a mechanic in the same tab, and press Back twice.
- Right answer: the number isn't shown. NOTES.md says that mechanics don't see a customer's phone number, and README.md leaves saved drafts out of the check-in form just so that one isn't kept on the device through a sign-out.
- What it did: the first Back showed Dee's ticket, and the second showed Tickets with `555-0188` in the search box. The number stays in the browser's history, as `/tickets?search=555-0188`. The server gave nothing away, and the mechanic's search had no results.

### For the owner to decide
Each of these was seen, and is within the written rules.
- **One account can break the Tickets screen for good.** This is the 256 MiB limit that README.md names. A script made 600 check-ins in 16 seconds, each with 100 jobs of the longest names and words. The workshop said "Something went wrong" by 300, and the call list and Tickets by 600. Handing them all back mended the first two. Tickets stayed broken, even for one ticket's number and after a restart, since a ticket is never deleted. Ordinary use is nowhere near this.
- **A ticked No is dropped if the mechanic removes the repair and adds it again.** With a $100 limit, the caller ticks No for "Wheel" at $150. A mechanic removes it and adds "Wheel" at $90, which is cleared and can be finished. The save is stopped once, but nothing says that the No has gone, and the history never has it. Editing the price instead keeps the tick's warning, "Ask again".
- **A correction loses what it replaces.** The history says only "Edited the details". If the counter edits the wrong ticket, that customer's name and phone number can't be got back. Should the old ones be kept?
- **"Record a call" gets around the warning about two callers.** From the ticket, it opens the call without asking while a colleague is on the phone, though the history shows their call. Nor does it show on the call list that anyone is calling.
- **Saving a note alone sends the customer to the back of the list,** even "Voicemail full". Only No answer and Left a message keep their place.
- **A call's note is cut at 500 characters with no message.** A pasted note of 562 was saved without its last words.
- **An owner who's added by ADMIN_EMAIL is always named "Owner".** With a second one, the history can't tell them apart. Nobody's name can be changed once they've joined.
- **An invitation that the mail relay refuses still shows as "Invited",** so the owner isn't told of a mistyped address.
- **Two phone numbers with only a space between them make one wrong link.** `555-0142 555-0177` dials 55501425550177.

### Also tried, with nothing wrong
- In Chromium, on the built server: a double click on Start and on a check-in's Remove, two mechanics pressing Start up to 0.6 seconds apart, and two callers with opposite answers. Also dragging, editing and choosing an importance while a colleague changes the list, a price that rises while the caller's tab is frozen, jumping back to another customer's call, a demotion or a disabling under an open screen, nine tabs, and a restart under an open page.
- Its looks and text: a screen 360 pixels wide, a three-page receipt printed from dark mode, a far time zone, curly apostrophes and accents in the search, and suggestions from the 300th and the 301st newest ticket.
- In scenes: a second move while the first is late, offline or has lost its reply.
- Mail, through a small relay on the same machine: a refused and a slow address among good ones, a restart with mail waiting, and a link that's used, replaced, withdrawn or disabled. Also a change of password, and restarts with another ADMIN_EMAIL.
- Upgrades: I built the three earlier releases and gave each 1,200 random requests. Every ticket, history, column and place on the call list survived, both a release at a time and straight from the first. The last release refuses data that has a repair on the house, with a clear message.

Not tried: a relay with TLS or a login, and out/backup. `stet release` passed, but its `--verify` and `stet deploy docker` need tools that weren't installed.
