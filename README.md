# Call Before We Fix It

A bicycle shop's callback list. The counter checks a bicycle in, with any jobs that the customer books at their price and a spending limit for extras. Mechanics look it over, and add the repairs that they find, in order of importance, or record that there's nothing else. The app clears repairs in that order until the limit is reached, and gathers the rest into one call. The counter records each yes, no or new limit, beginning with the customers whose bicycles have no approved work left, and hands the bicycle back with its bill. A yes covers the price and the words that the caller saw. If an edit stops work that's under way, the bicycle stays until that repair is begun again or put back together. A mechanic can also put a repair on the house, which makes it $0 for good, and the receipt shows what was given.

Counter staff and owners can search Tickets for a phone number, however it's punctuated. The search doesn't guess at a country code that wasn't saved, so +1-503-555-0177 doesn't find 503-555-0177. Search without the code to find both.

SPEC.md is the brief. NOTES.md says who may do what, and has the rules.

## Starting it

    ADMIN_EMAIL=you@example.com ADMIN_PASSWORD=a-long-password stet run --watch

Open http://127.0.0.1:8081 and sign in. You're the owner, who can do every job, and invites mechanics and counter staff under People. `stet run` prints each invitation in place of mailing it. The server also starts with no settings, but nobody can sign in until it has an owner. Any owner can demote or disable the others.

`stet prove --thorough` and `stet test --thorough --scripts` check it. The tests and `stet run --watch` need Node 22.15 or later, and the scripts in test/ need Python 3 and tar.

## What's proved
The rules below use these terms:
- A repair is *approved* when it may go ahead, because it's in its turn and either the limit or the customer's yes covers it. It's *unanswered* while it's waiting for a call.
- A repair has *begun* while it's started or finished. A mechanic can take either back, and can change the order of importance at any time.
- A repair's *words* are what to tell the customer about it.
- A *mark* is the label Stopped part-way.
- A bicycle is *looked over* while it has a repair that wasn't booked, or once Nothing else found is recorded.

The proofs are about the server, and the rules that it shares with the page. They don't cover the screens, so what someone *saw* means what their page sent as seen. They also leave out timing and requests that never return, and take the word of Stet's store and its sign-in code.

For every list of repairs, in share/, src/bench.stet and src/booking.stet (the server has further reasons to refuse a request, such as the sender's role):
- **Clearing.** Repairs that are cleared without a call never total more than the limit. One that the customer hasn't been asked about waits only if it doesn't fit, or is below an unanswered one.
- **Order.** No repair below an unanswered one is approved, unless work on it had already begun. Starting a repair never takes the limit from a more important one.
- **Consent.** Once the customer has answered, a repair is approved only on a yes to exactly its present words, and to at least its present price.
- **One call.** A call's questions are all the unanswered repairs, in order, and no others. A call is needed just when the customer is undecided, a repair has a higher price or other words than they said yes to, or the repairs that they haven't been asked about total more than the limit. After a yes or a no to each question, nothing is left to ask, unless the limit was lowered too.
- **Answers.** A call sets its answers and the limit, and changes nothing else. It's refused just when an answer is to a repair that has gone, has begun or now has another name, price or words, when two answers disagree, or when the limit is less than the work begun under it.
- **Money.** The bill is exactly the finished repairs' prices. The expected bill is every repair that's neither refused nor unanswered. The bill is never above that, and equals it once the bicycle is ready. Nor is it above the limit plus the prices that the customer said yes to. The higher limit that a caller is offered is just what the unasked repairs cost.
- **A mechanic's changes.** Adding, moving, renaming, rewording, repricing, removing, starting and putting back together a repair each change just what was asked, and are refused only for a stated reason. A higher price also stops the work, unless a yes covers it or the limit would clear it afresh. So do words that differ from those of its yes. Which names count as the same is only tested.
- **Stopped part-way.** An edit marks a repair just when it stops work that's under way, and a bicycle with a mark is never ready. Setting a repair back to not started leaves no mark, however much had been done. Putting a stopped repair back together changes only the mark, and is accepted whatever the answer. The mark makes no difference to the bill, or to whether a call is needed. That it makes none to which repairs are cleared is only tested.
- **Booking.** A booking adds one job, last, with a yes to just the price and the words that were sent. It uses none of the limit, and leaves every other repair standing where it did. The call has the same questions, and a waiting customer has the same approved work.
- **On the house.** Putting a repair on the house makes it $0, keeps its last price and changes nothing else. It never takes approval from any repair, or raises a new question. The repair then uses none of the limit, and its price can't be edited. It can still be held up by a no, an undecided, a yes to other words or an unanswered repair above it.
- **What was given.** The receipt's On the house figure is exactly the last prices of the finished repairs that are on the house. If there are none, there's no figure.
- **Looking it over.** A bicycle is in To look over just while it isn't looked over, so it's never ready then.
- **Begun work.** None of those changes, no booking and no call can leave work that has begun outside its yes or the limit.

For every mutation on the server, including one that's added later:
- Only approved work is started, and a repair's price doesn't go up while it's finished. Nor do its words change then, if it has a yes.
- Work that the limit cleared doesn't carry on at a higher price while a repair above it is unanswered.
- A new yes is for the repair's price and words at that moment. A repair that's answered, begun or stopped part-way isn't renamed or removed, and a begun one keeps its answer.
- Work that stops as its price or words change is marked as stopped part-way. The mark goes only when that repair is begun again, or in a change that the history records as Put back together.
- A repair is labelled as booked only by the booking that adds it, and keeps the label. A booking goes last, and changes no other repair.
- A repair goes on the house only at the price that it had, in a change that leaves the limit, every other repair and every answer alone. It stays on the house, at $0 and with that last price, for as long as it's on the ticket. One that isn't answered, begun or stopped part-way can still be renamed, or removed and added again at a price.
- Nothing else found is recorded only by a mechanic or an owner, on a bicycle that isn't looked over, and is never taken back.
- Apart from booking a job, only mechanics and owners change repairs. Only counter staff and owners book jobs, record answers and limits, and check a bicycle in, correct its details or hand it back. Only an owner sets a colleague's name.
- A customer is waiting for a call just when their bicycle is in the shop with an unanswered repair.
- A ticket is never deleted, isn't handed back while a repair is under way or stopped part-way, and never changes afterwards.
- Each change to a ticket adds to its history, in the name of whoever made it, and the history is never rewritten.
- Every ticket has a phone number, and no two of its repairs have the same id. The phone number is saved apart from the ticket, so the two rules above don't cover a change to that alone. No mutation makes one today.

For particular queries and mutations:
- The call list has every waiting customer and nobody else, with their own phone number, approved work and questions. Bicycles with no approved work left are first, and then the longest wait. When a wait begins or starts afresh is only tested.
- A ticket and its call screen are sent that ticket's own customer, repairs and phone number, and whether it has been looked over.
- A booking is refused for its jobs just when there would be over 100 repairs, or a name is taken. A new ticket isn't looked over, whatever is booked on it. A later booking doesn't change that, or when the customer's wait began, and goes in the history with its price and words.
- A mechanic's or an owner's Nothing else found is accepted just when the bicycle is in To look over. It changes no repair, and goes in the history.
- On the house is accepted just when a mechanic or an owner asks for it on an open ticket, and the repair is as they saw it and isn't $0. It goes in the history with the repair's name and last price.
- A valid check-in, booking, call or hand-back from the counter isn't refused. The phone number, the limit, the booked jobs in their order and the answers are saved as they were sent, and a hand-back records the bill for the repairs that the counter saw. Saving the other details, or a correction, as typed is only tested.
- A call is refused if the limit, or any repair's name, price, place or answer, isn't what the caller saw. It's also refused if a repair's words aren't those that its answer was ticked for, or if the page says that the caller missed a change. Noticing such a change, as when the words change before the tick or the caller is signing in again, is only tested.
- An added repair is saved at the price and in the place that were sent, and a move is saved as it was asked. Removing, starting or finishing a repair changes only the one that the mechanic saw, and is refused if it has changed since. Put back together changes only that repair's mark, and goes in the history under the repair's name. That an added repair's words and an edit are saved as typed, and that these mutations accept a valid request, is only tested.
- No query tells a mechanic anything about a ticket's phone number. That's for the queries that src/privacy.stet lists, which today are all that take the saved data. Just one function can read a saved number, and it gives that only to counter staff and owners. That no mutation copies one elsewhere, or gives it away in a refusal, is only tested. A number that someone types in a note isn't hidden.

## What's checked at run time
- The rules for every mutation are also checked before each change is saved. Those about who is waiting, phone numbers and ids are checked too on rows that another release saved.
- That begun work is within its yes or the limit, and has no mark, is a `where` on a Repair and on a Worksheet. The proofs about the limit and the bill rest on it. For saved rows, and for new code outside src/bench.stet and src/booking.stet, it's only checked.
- That a repair on the house costs $0 is a `where` on a Repair too, and is proved and checked in the same places.
- That a new repair's id is unused is checked when it's added.

src/state.tests breaks each of the rules, and each of those `where`s, on purpose.

## What's only tested
Everything on the page, including that it shows the proved figures and sends a yes or a booking with the name, the price and the words that were on the screen. That takes in the check-in form's totals, the Booked and On the house labels, the struck-through prices and the warnings about a bicycle that isn't looked over. Also only tested are the words of refusals and which job they point to, what the history says apart from the bill, a later booking, Nothing else found, Put back together and On the house, a mechanic's out-of-date edit, the upgrade of saved data, people acting at once, lost replies, crashes, the workshop board, the search with its column of bills and its matching of phone numbers, the suggested prices and the accounts, including that a visitor sees nothing.

src/warnings.tests makes each kind of change under an open call and an open hand-back, and new words under each of a mechanic's buttons. It checks that the first press is stopped just when it should be, whether or not the person had to sign in again. Other scenes check that each tick is saved or named in a notice, and that the next person on a tab finds nothing of a search. No test can see what the browser itself remembers of a field, so the search box asks it not to, with `autocomplete="off"`. That an untouched call outlasts a sign-in on the built server is tested only by `stet test src/warnings.tests --browser`, which the gate doesn't run.

src/model.tests also runs generated days of work on the real server and on a plain model of the shop. After each step it compares what was refused, the repairs with their marks, labels and waived prices, the call list, the workshop and the bills.

## The code
- share/ has the rules that both sides use. Start with worksheet.stet, which decides what's cleared, and call.stet.
- src/ is the server. state.stet has the saved data and its rules, and access.stet says who may do what.
- site/ is the page, which starts in site/src/app.stet.
- test/play.sh opens the built server's first screen in Chromium, which it starts through scripts/chromium.sh.
- test/largest.py sends the built server the largest ticket that's allowed, and oversized requests.
- test/upgrade_first.py, test/upgrade_second.py and test/upgrade_third.py start the built server on data folders that the first three releases saved.

The page uses Stet's look, data table, sortable list, dialogs, menus, toasts and combobox. The call list isn't a data table, since its order is a rule and each row holds a list. Nor are the bill and the list of people, which have no columns to sort. The workshop isn't a sortable board, since a bicycle's column follows from its repairs and can't be chosen by dragging. The check-in form doesn't use Stet's saved drafts, which would keep a customer's phone number on the device through a sign-out. A search is kept in the tab's storage for that account, until it signs out, another signs in or the tab is closed.

## Putting it online
Stet's pages are experimental.

The Tickets screen reads every ticket, and the call list and the workshop read every open one. With 50,000 ordinary tickets a search took 50 ms. Each of those screens fails once what it reads is over a request's 256 MiB, and nothing limits how much one member of staff can add.

Back up the data before you upgrade from an earlier release, which can't read what this one saves. A page that was open before the upgrade has to be reloaded. Earlier releases put searches in the address, so clear the browser's history on any computer that the counter shares with mechanics.

For a hosting service, run `stet release --verify --target x86_64-linux-gnu` and then `stet deploy docker`, which adds a Dockerfile and out/backup. Ship everything in out/, and give it these settings. `stet doc DEPLOY BACKUPS` has the rest.
- HOST=0.0.0.0 serves other machines, and PORT is 8080 by default. HOSTS lists the names that people call it by, separated by commas, such as notes.example.com or a router's nas.lan or nas.fritz.box. The server refuses any other, apart from an address or a local name such as localhost.
- STET_BEHIND_PROXY=https says that a proxy in front of it handles TLS. With no proxy, as on a local network, set it to `none`. Passwords and cookies then travel unencrypted.
- DATA is the folder that it saves in, which has to be on a disk that lasts. After the first start, set DATA_THERE=1, so that it won't start empty if that disk is missing. Back it up with `out/backup --from FOLDER --to NEW_FOLDER`, and never with cp.
- ADMIN_EMAIL and ADMIN_PASSWORD add the shop's owner. Use an address that's yours, since its mail can reset the password. If no owner can sign in, a new address adds another.
- SMTP is the mail relay's HOST:PORT, and SMTP_LOGIN is user:password@HOST if it needs a login. MAIL_FROM is the sender's address, and SITE_URL is where a mail's links lead.
