# Call Before We Fix It

A bicycle shop's callback list. The counter checks a bicycle in with the customer's spending limit, and mechanics add the repairs that they find, in order of importance. The app clears repairs in that order until the limit is reached, and gathers the rest into one call. The counter records each yes, no or new limit, beginning with the customers whose bicycles have no approved work left, and hands the bicycle back with its bill.

SPEC.md is the brief. NOTES.md says who may do what, and has the rules and the open questions.

## Starting it

    ADMIN_EMAIL=you@example.com ADMIN_PASSWORD=a-long-password stet run --watch

Open http://127.0.0.1:8081 and sign in. You're the owner, who can do every job, and invites mechanics and counter staff under People. `stet run` prints each invitation in place of mailing it. The server also starts with no settings, but nobody can sign in until it has an owner. Any owner can demote or disable the others.

`stet prove --thorough` and `stet test --thorough --scripts` check it. The tests and `stet run --watch` need Node 22.15 or later.

## What's proved
For every list of repairs, in share/:
- Repairs that are cleared without a call never total more than the limit, and one that the customer hasn't been asked about waits only if it doesn't fit, or is below an unanswered one.
- No repair below an unanswered one is approved, unless work on it had already begun.
- Once the customer has answered, a repair is approved only on a yes to at least its present price.
- A call that's accepted loses no answer, changes only answers and the limit, and records a yes only at the price that was sent with it. A mechanic's new price leaves every answer as it was.
- A bill is never more than the limit and the prices that the customer said yes to. Its exact total is only tested.

On the server:
- The call list's sort drops nobody, and puts the bicycles with no approved work left first. Fetching the customers for it is only tested.
- No mutation deletes a ticket, changes one that has been handed back, changes one without adding to its history, or rewrites the history. What an entry says is only tested.
- One function can read a saved phone number, and gives it only to counter staff and owners.

## What's checked on every change
The server refuses to save a change that breaks one of these, and tests break all but the first on purpose. The proofs about the limit and the bill rest on the first.
- Work that has begun is within the customer's yes, or else within the limit.
- Only approved work is started, and a finished repair's price doesn't go up.
- A new yes is for the repair's price at that moment, and an answered repair isn't renamed or removed.
- Only mechanics and owners change repairs, and only counter staff and owners record answers and limits.
- A customer is on the call list just when their bicycle is in the shop with an unanswered repair.

## What's only tested
Everything on the page, including its figures and that a yes is sent with the price that was on the screen. So are the refusals and their words, out-of-date screens, people acting at once, lost replies, crashes, the search, the suggested prices and the accounts.

## The code
- share/ has the rules that both sides use. Start with worksheet.stet, which decides what's cleared, and call.stet.
- src/ is the server. state.stet has the saved data and its rules, and access.stet says who may do what.
- site/ is the page, which starts in site/src/app.stet.
- test/play.sh opens the built server's first screen in Chromium, which it starts through scripts/chromium.sh.

The page uses Stet's look, data table, sortable list, dialogs, menus, toasts and combobox. The call list isn't a data table, since its order is a rule and each row holds a list. Nor are the bill and the list of people, which have no columns to sort. The workshop isn't a sortable board, since a bicycle's column follows from its repairs and can't be chosen by dragging.

## Putting it online
Stet's pages are experimental.

For a hosting service, run `stet release --verify --target x86_64-linux-gnu` and then `stet deploy docker`, which adds a Dockerfile and out/backup. Ship everything in out/, and give it these settings. `stet doc DEPLOY BACKUPS` has the rest.
- HOST=0.0.0.0 serves other machines, and PORT is 8080 by default. HOSTS lists the names that people call it by, separated by commas, such as notes.example.com or a router's nas.lan or nas.fritz.box. The server refuses any other, apart from an address or a local name such as localhost.
- STET_BEHIND_PROXY=https says that a proxy in front of it handles TLS. With no proxy, as on a local network, set it to `none`. Passwords and cookies then travel unencrypted.
- DATA is the folder that it saves in, which has to be on a disk that lasts. After the first start, set DATA_THERE=1, so that it won't start empty if that disk is missing. Back it up with `out/backup --from FOLDER --to NEW_FOLDER`, and never with cp.
- ADMIN_EMAIL and ADMIN_PASSWORD add the shop's owner. Use an address that's yours, since its mail can reset the password. If no owner can sign in, a new address adds another.
- SMTP is the mail relay's HOST:PORT, and SMTP_LOGIN is user:password@HOST if it needs a login. MAIL_FROM is the sender's address, and SITE_URL is where a mail's links lead.
