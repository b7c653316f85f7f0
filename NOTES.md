# Notes

## Open questions for the owner
None.

## Rules that always hold

### Who may do what
| | Mechanic | Counter staff | Owner |
|-|-|-|-|
| See every bicycle, with its repairs and its history | yes | yes | yes |
| Read the counter's notes on calls, even a phone number that's typed in one | yes | yes | yes |
| Add, edit, order, remove, start and finish repairs | yes | | yes |
| Record "Put back together", "Nothing else found" or "On the house" | yes | | yes |
| See a customer's phone number, or search by it | | yes | yes |
| Check a bicycle in, correct its details, book a job on it and hand it back | | yes | yes |
| Record a call: a yes, a no or a new limit | | yes | yes |
| Invite people, give them roles and disable them | | | yes |

- Nobody gets in without an invitation, and a visitor sees nothing of the shop's. Customers have no accounts.
- A search belongs to the person who typed it. Back and a reload bring it back in that tab until they sign out.
  It never goes in the address, a bookmark or the browser's history, and isn't shown to whoever signs in next.

### Money and consent
- Repairs that are cleared without a call never total more than the limit. A repair that the customer said yes
  to uses none of the limit, and comes on top of it.
- Repairs are cleared in order of importance. A lesser one never jumps an unanswered one, even if it would fit
  or has a yes. That yes is held, and needn't be given again.
- Work that has begun keeps its place and its share of the limit, even if a more important repair is found later.
- A yes covers only the price that the caller saw, or a lower one, and the exact words that they saw under "What
  to tell the customer". A capital or a space counts, and so does giving words to a repair that had none. A
  higher price or other words need a fresh answer, even if the repair fits the limit, and going back to what
  was agreed restores the yes. The words of a repair that has no yes change freely.
- A repair that the customer refused, or wants to think about, is never cleared by the limit. That answer stands,
  whatever happens to the price or the words, until the counter records another.
- Nobody starts or carries on with a repair that isn't approved: cleared by the limit, or agreed to and in its
  turn. So an edit stops work that's under way if its yes no longer covers it. With no yes, a higher price stops
  it unless the limit would clear it afresh.
- While a repair is marked as finished, its price never goes up, and nor do its words change if it has a yes.
- A customer is billed only for finished repairs, so half-done work that's refused isn't billed.
- A customer is on the call list just when their bicycle is in the shop with an unanswered repair.

### Changes that someone may have missed
- The first press is stopped if a colleague has changed what it decides since its screen or dialog was opened.
  That holds even if the change was taken back, or came while the person was signing in again. Their ticks and
  typing are kept. A reload opens the screen afresh.
  - A call is stopped by a change to the limit, by a repair that's found, booked or removed, and by a change to
    any repair's name, price, place or answer. New words stop it once, at the first press that answers their
    repair. Getting on with the work doesn't stop it.
  - A hand-back is stopped by any change to the limit or the repairs, including their words and their progress.
  - A mechanic's button is stopped by a change to its own repair, except that an answer doesn't stop "Put back
    together". A button that the change itself brought is stopped only if they were signed out at the time, and
    a change stops counting once they decide on another repair ten minutes or more after it was drawn.
    **Accepted limit:** an edit that's made and taken back while a mechanic is signed out doesn't stop their press.
- A ticked answer is never dropped without the caller being told. It never passes to another repair, even of the
  same name, or to another name, price or words. If its repair is removed, the call screen at once names it, its
  price and the answer until the caller leaves, and the rest of the call can still be saved. Nothing can be
  ticked while a call is being saved or marked as missed.
  **Accepted limit:** signing out in another tab, or being made a mechanic, ends a call without naming its ticks.

### Booked jobs
- A booked job is a repair with a yes to the price and the words that were typed, and every rule for a yes
  applies. Recording a no cancels it.
- A booking goes last, and approves only the new job. It never uses any of the limit, changes where another
  repair stands, or changes who is on the call list or their order.
- A job is labelled "Booked" for good, whatever is answered later, and no other repair ever is.

### On the house
- A repair that's on the house costs $0 for good, and uses none of the limit. It keeps its last price, which is
  the one that the mechanic saw, and is never $0.
- Putting a repair on the house changes only its price, and every rule for a lower price applies. So a no, an
  undecided or a yes to other words still holds it up, and so does an unanswered repair above it. Otherwise it
  goes ahead without a call.

### Looking it over
- A bicycle counts as looked over while it has a repair that wasn't booked, or once "Nothing else found" has been
  recorded. Until then it's in "To look over" and is never shown as ready, though its booked jobs can be done.
- "Nothing else found" can be recorded only in "To look over", and stands whatever is found or booked afterwards.
  A looked-over bicycle with no repairs is "Ready for pickup".

### Work that's stopped part-way
- A repair that an edit stops is marked "Stopped part-way". "Mark as not started" leaves no mark.
- A bicycle is never shown as ready, or handed back, while a repair on it has the mark. One that would otherwise
  be ready is in "Work to do". The mark changes nothing about clearing, the limit, the call list or the bill.
- The mark goes only when the repair is begun again, which needs approval, or when "Put back together" is
  recorded. That can be done whatever the customer has answered, and it bills nothing and answers nothing.

### The record
- A repair can't be renamed or removed once it has an answer, or while it has begun or is stopped part-way.
- Every change to a ticket goes in its history, with who made it, and the history is never rewritten. A change of
  words is recorded with both the old and the new, a booking with its price and words, and a repair that's put
  on the house with its last price.
- A ticket is never deleted, and never changes once its bicycle has been handed back.

## Other rules that people will notice

### Calls
- A bicycle's column makes no difference to its place on the call list. Saving a call that leaves something
  unanswered starts the customer's wait afresh, even if it has only a note. "No answer" and "Left a message" keep
  their place.
- Pressing Call shows the rest of the counter who is calling. It's a warning, and doesn't lock anyone out.
  "Record a call" on the ticket neither gives that warning nor causes it.
- A call needs an answer, a new limit or a note, and counts only once it's saved. The caller is asked before
  leaving an answer or a limit unsaved, even by "No answer" or "Left a message", but isn't asked about a note.
- A customer may also be undecided, lower their limit as far as the work that has begun under it, or change their
  mind about any repair that hasn't begun. A tick on one that has since begun has to be taken off, by pressing it
  again, before the call can be saved.
- On the call screen, a row's badge for where it stands is hidden while an answer is ticked on it, or the call so
  far would change that.
- The call list and the call screen say "Not looked over yet" of a bicycle that's in "To look over".

### Check-in and hand-back
- The check-in form shows the booked total, and that plus the limit, which is the most that could be billed
  without a call. A figure shows a dash while an amount that it needs is blank or can't be read. The counter is
  asked before leaving a form that has a job on it.
- A booked job has the same checks and suggestions as a found repair. If one is refused at check-in, no ticket is
  made, and the form points to it and keeps what was typed.
- The history says that a ticket's details were corrected, but doesn't keep the old ones.
- A bicycle can be handed back at any time that no repair is under way or stopped part-way. Whatever else is
  unfinished or unanswered is left undone. If it isn't looked over, the counter is warned first.

### Repairs
- A ticket has at most 100 repairs, counting booked jobs, and a price or a limit is at most $100,000. A repair's
  words, a call's note and what the bicycle came in for are each at most 500 characters, and a longer note that's
  pasted into a call is cut there.
- A repair can't be given the same name as another on its ticket, whatever the capitals, extra spaces or
  invisible marks.
- A mechanic can change the order at any time, even to move a lesser repair above an unanswered one and start it.
- A finished repair can be reopened, and a started one marked as not started. A reopened one can be repriced, as
  far as its yes or the limit, and finished again.
- Any repair on an open ticket can be put on the house, even a finished one, unless it's already $0. A price
  that's edited to $0 isn't on the house. A repair that is can still be renamed, which keeps its last price, or
  removed and added again at a price.
- "Put back together", "Nothing else found" and "On the house" ask first, since they can't be taken back.
- The ticket, the call screen and the receipt label a job "Booked" or "On the house" even among those that weren't
  done, and the workshop card has "Booked" too. A last price is struck through beside $0.00. Under its total, the
  receipt adds up the last prices of the finished repairs that are on the house, if there are any.
- Up to six names and prices are suggested for a new repair, from finished repairs on the newest 300 tickets,
  newest ticket first. One that was on the house is suggested at its last price.
- A yes that was saved before yeses held their words covers those that its repair had at the upgrade.

### Tickets and people
- A search word that has a digit, and otherwise only digits, dashes, dots, parentheses or plus signs, also matches
  if its digits are together among the phone number's.
- An owner who is added by ADMIN_EMAIL is named "Owner", and nobody's name can be changed once they've accepted
  their invitation. Someone is listed as "Invited" until then, even if the mail relay refused their address.
  Withdrawing the invitation removes them, and ends their link.
