# Call Before We Fix It

This is a web app for a bicycle shop. A customer leaves a bicycle, and says how much the shop may spend on it without asking. Mechanics list the repairs that they find, with the most important first. The app clears repairs in that order until the limit is reached, and gathers the rest into one phone call. Counter staff make the calls and record the answers, beginning with the customers whose bicycles have no approved work left.

The counter can also book a job at an agreed price, and a mechanic can put a repair on the house. SPEC.md is the owner's brief, and NOTES.md has the shop's rules, including who may do what.

## Starting it

You need Stet, and Node 22.15 or later. Run this in the project's folder:

    ADMIN_EMAIL=you@example.com ADMIN_PASSWORD=a-long-password stet run --watch

Open http://127.0.0.1:8081, and sign in with that address and password. You're the owner, who can do every job and invites the staff under People. On your own machine, each invitation is printed in the terminal in place of being mailed. The shop's data is saved in the folder data/, which is made at the first start.

## One bicycle, from check-in to its bill

These steps begin with no data/ folder, or an empty one.

1. Choose **Check in**. Enter the customer `Ann Lee`, the phone number `555-0142`, the bicycle `Green tourer` and a spending limit of `100`. Press **Create the ticket**, and ticket #101 opens.
2. Under **Found something?**, add `Brake pads` at `30`, then `Rear wheel` at `150`, and then `Bell` at `10`. The pads are "Within the limit", and the wheel is "Over the limit". The bell would fit, but it's "Behind an unanswered repair". The expected bill is $30.00, and $160.00 is still unanswered.
3. Choose **Calls**. Ann is under "Call next", since the mechanics can fit the pads meanwhile. Press **Call**, and then **Yes** beside the wheel. A yes uses none of the limit, so the bell is now cleared too. The screen shows $40.00 cleared without a call, a yes to $150.00 and an expected bill of $190.00. Press **Save the call**, and Ann leaves the list.
4. Choose **Workshop**, and open the Green tourer. Press **Start** and then **Finish** on each of the three repairs.
5. Press **Hand back**, and then **Close the ticket**. The receipt lists $30.00, $150.00 and $10.00, for a total of $190.00.

You can find the ticket again under **Tickets**. Counter staff and owners can search there for a phone number, however it's punctuated. The search doesn't guess at a country code that wasn't saved, so +1-503-555-0177 doesn't find 503-555-0177. Search without the code to find both.

## What's proved

To check the program, run `stet prove --thorough` and then `stet test --thorough --scripts`. The scripts need Python 3 and tar.

The proofs are about the server, and the rules that it shares with the page. They don't cover the screens, so what someone *saw* means what their page sent as seen. They leave out timing and requests that never return, and take the word of Stet's store and its sign-in code. A repair is *approved* when it may go ahead, and *unanswered* while it waits for a call. Its *words* are what to tell the customer about it.

### The brief's promises
- **Repairs that are cleared without a call never total more than the limit.** One that the customer hasn't been asked about waits only if it doesn't fit, or is below an unanswered one.
- **A lesser repair never jumps an unanswered one.** No repair below an unanswered one is approved, unless work on it had already begun. A mechanic can change the order at any time.
- **A yes covers only the price that the caller saw,** or a lower one, and exactly the words that they saw. After an increase beyond it, or other words, the repair is unanswered again. Only approved work is started.
- **The rest are gathered into one call.** Its questions are all the unanswered repairs, in order. After a yes or a no to each, nothing is left to ask, unless the limit was lowered too.
- **Each yes, no and new limit is saved as it was sent.** A call is refused if the limit, or any repair's name, price, place or answer, isn't what the caller saw.
- **The counter sees first the bicycles that have no approved work left,** and then the longest wait. The call list has every waiting customer and nobody else. When a wait begins or starts afresh is only tested.

### The shop's other rules
- The bill is exactly the finished repairs' prices. It's never above the expected bill, or the limit plus the prices that the customer said yes to. A repair's price doesn't go up while it's finished.
- Adding, moving, renaming, rewording, repricing, removing or starting a repair changes just what was asked. A higher price also stops the work, unless a yes covers it or the limit would clear it afresh, and so do words that differ from those of its yes. That an edit and an added repair's words reach the ticket as they were typed, and which names count as the same, is only tested.
- Work that an edit stops is marked "Stopped part-way", until it's begun again or put back together. A bicycle isn't handed back while a repair is under way or has that mark.
- A booked job goes last, with a yes to the price and the words that were sent. It uses none of the limit, and leaves every other repair standing where it did.
- A repair that's put on the house is $0 for as long as it's on the ticket, and keeps its last price. Putting it there takes approval from no repair, and raises no new question.
- A bicycle is ready only if it has a repair that wasn't booked, or a mechanic or an owner has recorded "Nothing else found".
- Apart from booking a job, only mechanics and owners change repairs. Only counter staff and owners book jobs, record calls' answers and limits, and check a bicycle in, correct its details or hand it back.
- A ticket is never deleted, and never changes once it's handed back. Each change adds to its history in the name of whoever made it, and the history is never rewritten. Its phone number is saved apart from it, so this doesn't cover a change to that alone, which no request makes today.
- No query that's listed in src/privacy.stet tells a mechanic anything about a ticket's phone number, and today that's every query that takes the saved data. That no mutation gives one away is only tested, and a number that someone types in a note isn't hidden.

The rules in src/state.stet are proved for every mutation, including one that's added later, and are also checked before each change is saved. Three more are `where`s on the saved types: begun work is within its yes or the limit, it has no mark, and a repair on the house costs $0. The proofs about the limit and the bill rest on those. They're proved for a call and for the changes in src/bench.stet and src/booking.stet, and only checked for saved rows and any other code.

## What's only tested
- Everything on the page is only tested. That includes showing the proved figures, sending an answer with the price and the words that were on the screen, and stopping a press for a change that the server can't see.
- So are the search, the suggested prices, the workshop board, the words of refusals and most of what the history says.
- So are the accounts, including that a visitor sees nothing, and so are people acting at once, lost replies, crashes and the upgrade of saved data.

src/model.tests runs generated days of work on the real server and on a plain model of the shop, and compares them after each step. src/state.tests breaks each of the store's rules on purpose.

The gate leaves out two things. That an untouched call outlasts a sign-in on the built server is tested only by `stet test src/warnings.tests --browser --only "never touched"`. And no test can see what the browser itself remembers of the search box, which asks it to remember nothing.

## The code
- share/ has the rules that both sides use. Start with worksheet.stet, which decides what's cleared, and call.stet.
- src/ is the server. state.stet has the saved data and its rules, and access.stet says who may do what. The tests of the server and the page are here too, and AGENTS.md says which file has which subject.
- site/ is the page, which starts in site/src/app.stet.
- test/ has scripts that run the built server. They open it in Chromium, send it the largest requests, and start it on the data of each of the first three releases.

The page uses Stet's look, data table, sortable list, dialogs, menus, toasts and combobox. The call list isn't a data table, since its order is a rule and each row holds a list. Nor are the bill and the list of people, which have no columns to sort. The workshop isn't a sortable board, since a bicycle's column follows from its repairs. The check-in form doesn't use Stet's saved drafts, which would keep a customer's phone number on the device through a sign-out.

## Putting it online
Stet's pages are experimental.

The Tickets screen reads every ticket, and the call list and the workshop read every open one. With 50,000 ordinary tickets a search took 50 ms. Each of those screens fails once what it reads is over a request's 256 MiB, and nothing limits how much one member of staff can add.

Back up the data before you upgrade from an earlier release, which may not be able to read what this one saves. A page that was open before the upgrade has to be reloaded. Earlier releases put searches in the address, so clear the browser's history on any computer that the counter shares with mechanics.

For a hosting service, run `stet release --verify --target x86_64-linux-gnu` and then `stet deploy docker`, which adds a Dockerfile and out/backup. Ship everything in out/, and give it these settings. `stet doc DEPLOY BACKUPS` has the rest.
- HOST=0.0.0.0 serves other machines, and PORT is 8080 by default. HOSTS lists the names that people call it by, separated by commas, such as notes.example.com or a router's nas.lan or nas.fritz.box. The server refuses any other, apart from an address or a local name such as localhost.
- STET_BEHIND_PROXY=https says that a proxy in front of it handles TLS. With no proxy, as on a local network, set it to `none`. Passwords and cookies then travel unencrypted.
- DATA is the folder that it saves in, which has to be on a disk that lasts. After the first start, set DATA_THERE=1, so that it won't start empty if that disk is missing. Back it up with `out/backup --from FOLDER --to NEW_FOLDER`, and never with cp.
- ADMIN_EMAIL and ADMIN_PASSWORD add the shop's owner, and nobody can sign in until there is one. Use an address that's yours, since its mail can reset the password. If no owner can sign in, a new address adds another. Any owner can demote or disable the others.
- SMTP is the mail relay's HOST:PORT, and SMTP_LOGIN is user:password@HOST if it needs a login. MAIL_FROM is the sender's address, and SITE_URL is where a mail's links lead.
