# Notes

## Open questions for the owner
None.

## Rules that always hold

### Who may do what
| | Mechanic | Counter staff | Owner |
|-|-|-|-|
| See every bicycle, with its repairs and its history | yes | yes | yes |
| Read the counter's notes on calls, even a phone number that's typed in one | yes | yes | yes |
| Add, price, order, remove, start and finish repairs | yes | | yes |
| Record that a stopped repair is put back together | yes | | yes |
| Record "Nothing else found" | yes | | yes |
| Put a repair on the house | yes | | yes |
| See a customer's phone number | | yes | yes |
| Check a bicycle in, correct its details and hand it back | | yes | yes |
| Book a job, at check-in or on an open ticket | | yes | yes |
| Record a call: a yes, a no or a new limit | | yes | yes |
| Invite people, give them roles and disable them | | | yes |

Nobody gets in without an invitation, and a visitor sees nothing of the shop's. Customers have no
accounts.

A mechanic can't learn a ticket's phone number from the search, or from what a colleague searched for. What's
typed there never goes in the address or the browser's history, and isn't shown to whoever signs in next.

### Money and consent
- Repairs that are cleared without a call never total more than the limit. A repair that the customer
  said yes to uses none of the limit, and comes on top of it.
- Repairs are cleared in order of importance. A lesser one never jumps an unanswered one, even if it
  would fit or has a yes. That yes is held, and needn't be given again.
- Work that has begun keeps its place and its share of the limit, even if a more important repair is
  found later.
- A yes covers only the price that the caller saw. Any higher price needs a fresh answer, even if it
  would fit the limit.
- A yes covers only the exact words that the caller saw under "What to tell the customer". Any others
  need a fresh answer, even if the repair is cheaper or fits the limit, and stop work that's under way on
  it. Putting the words back restores the yes, if it covers the price.
- The words of a finished repair that has a yes can't change. Those of a repair with no yes change freely.
- A repair that the customer refused, or wants to think about, is never cleared by the limit.
- A customer is on the call list just when their bicycle is in the shop with an unanswered repair.
- Nobody starts a repair that isn't approved (cleared by the limit, or agreed to and in its turn), or carries
  on with one at a price or in words that aren't.
- A repair's price never goes up while it's marked as finished, and a customer is billed only for finished repairs.
  Half-done work that's refused isn't billed.

### Changes during a call
- An answer is never saved at the first press if its repair's name, price or words changed while the call
  screen was open, even across signing in again, and even if they were changed back.
- A change that stops a press for someone who stayed signed in also stops it after they sign in again. That
  goes for a hand-back and a mechanic's buttons too. Their ticks and typing are kept.
- A ticked answer is never dropped without the caller being told, and never passes to another repair, even
  of the same name.

### Booked jobs
- A booked job is a repair with a yes to the price and the words that were typed, and every rule for a yes
  applies. Recording a no cancels it.
- A booking goes last, and approves only the new job. It never uses any of the limit, changes where another
  repair stands, or changes who is on the call list or their order.
- A job is labelled "Booked" for good, whatever is answered later, and no other repair ever is.

### On the house
- A repair that's on the house costs $0 for good, and uses none of the limit. It keeps its last price, which
  is the one that the mechanic saw, and is never $0.
- Putting a repair on the house changes only its price. It changes no other repair, and no answer.
- Every rule for a lower price applies. So a no, an undecided or a yes to other words still holds it up, and
  so does an unanswered repair above it. Otherwise it goes ahead without a call.

### Looking it over
- A bicycle counts as looked over while it has a repair that wasn't booked, or once "Nothing else found" has
  been recorded.
- Until then it's in "To look over", whatever has happened to its booked jobs, and is never shown as ready.
  Those jobs can be started and finished meanwhile.
- "Nothing else found" can be recorded only in "To look over", and stands whatever is found or booked
  afterwards. A looked-over bicycle with no repairs is "Ready for pickup".

### Work that's stopped part-way
- A repair that an edit stops is marked "Stopped part-way". "Mark as not started" leaves no mark.
- A bicycle is never shown as ready, or handed back, while a repair on it has the mark. One that would
  otherwise be ready is in "Work to do".
- The mark goes only when the repair is begun again, which needs approval as ever, or when "Put back
  together" is recorded. Until then the repair can't be renamed or removed.
- "Put back together" can be recorded whatever the customer has answered. It bills nothing and answers
  nothing.
- The mark changes nothing about clearing, the limit, the call list or the bill.

### The record
- An answer stays with the repair that it was given for, which can't then be renamed or removed. If
  its name, price or words change before the call is saved, the customer has to be asked again.
- Every change to a ticket goes in its history, with who made it, and the history is never rewritten.
  A change of words is recorded with both the old and the new, a booking with its price and words, and a
  repair that's put on the house with its last price.
- A ticket is never deleted, and never changes once its bicycle has been handed back.

## Other rules that people will notice
- The call list begins with the bicycles that have no approved work left, whatever their column. Within
  each group, whoever has waited longest for their call comes first. A call that leaves something
  unanswered starts that wait afresh.
- The call list and the call screen say "Not looked over yet" of a bicycle that's in "To look over". It can
  be handed back, but the counter is warned first.
- A booked job has the same checks and suggestions as a found repair, and counts toward the 100. If one is
  refused at check-in, no ticket is made, and the form points to it and keeps what was typed.
- The check-in form shows the booked total, and that plus the limit, which is the most that could be billed
  without a call. A figure shows a dash while an amount that it needs is blank or can't be read.
- The counter is asked before leaving a check-in form that has a job on it.
- "Booked" is shown wherever the ticket, the workshop card, the call screen or the receipt names the job,
  even among those that weren't done.
- A booking that's saved during a call has the caller go over the repairs again, as a find does. So does
  putting a repair on the house.
- New words stop a call once, at the first press that answers their repair. So a caller who is stopped, and
  then answers another repair whose words alone have changed, is stopped again.
- If a repair with a tick is removed, the call screen at once names it, its price and the answer, and says that
  this won't be saved. The notice stays until the caller leaves, and doesn't disable saving.
- Reloading the call screen opens it afresh, so earlier changes no longer stop it.
- Nothing can be ticked while a call is being saved or marked as missed.
- After a mechanic signs in again, their first press on a repair is stopped if it differs from how they left
  it. That includes a Start that the change brought, but not an edit that was taken back.
- Any repair on an open ticket can be put on the house, even a finished one, unless it's already $0 or has
  changed since the mechanic saw it. It can still be reworded, renamed, moved and removed like any other.
- The ticket, the call screen and the receipt label it "On the house", with its last price struck through
  beside $0.00, even among those that weren't done. Under its total, the receipt adds up the last prices of
  the finished ones, if there are any.
- On the call screen, a row's badge for where it stands is hidden while an answer is ticked on it, or the
  call so far would change that.
- There's no quota on tickets. A ticket has at most 100 repairs, and a price or a limit is at most
  $100,000. A repair can't be given the same name as another on its ticket, whatever the capitals, extra
  spaces or invisible marks.
- A customer may also be undecided, lower their limit as far as the work that has begun under it, or
  change their mind about any repair that hasn't begun.
- Raising the price of a repair that's under way stops it, unless a yes covers that price or the
  limit would clear it afresh.
- Words are compared exactly, so a capital or a space counts, and so does giving words to a repair that had
  none. New words on a repair that gets no answer don't interrupt a call.
- A yes that was saved before yeses held their words covers those that its repair had at the upgrade. Work
  that was stopped before then has no mark. No repair that was saved before there were bookings is booked.
  A price that was edited to $0 isn't on the house, whenever it was saved.
- A no stands even if the price comes down or the words change, until the counter records another answer.
- A price that came down after a yes can go back up to that yes without a call, unless it's on the house.
- A finished repair can be reopened, and a started one marked as not started. Neither can be renamed or
  removed meanwhile. A reopened one can be repriced, as far as its yes or the limit, and finished again.
- A mechanic can change the order at any time, even to move a lesser repair above an unanswered one and
  start it, and can remove a repair that nobody has been asked about. The history shows it.
- "Put back together", "Nothing else found" and "On the house" ask first, since they can't be taken back.
- Pressing Call shows the rest of the counter who is calling. It's a warning, and doesn't lock anyone
  out. A customer who isn't reached keeps their place on the list.
- Answers and a new limit count only once the call is saved. The caller is asked before leaving
  without them, which includes pressing No answer or Left a message.
- A bicycle can be handed back at any time that no repair is under way or stopped part-way. Whatever
  else is unfinished or unanswered is left undone.
- A new repair's name and price are suggested from finished repairs on the newest 300 tickets. One
  that was on the house is suggested at its last price.
- Back and a reload bring a search back for the person who typed it, in that tab, until they sign out. A
  bookmark or a copied address doesn't have it.
- A search word that has a digit, and otherwise only digits, dashes, dots, parentheses or plus signs, also
  matches if its digits are together among the phone number's.
- REVIEWS.md lists smaller points under "For the owner to decide". The owner has left them as built, apart from
  the ticked No that vanished.
