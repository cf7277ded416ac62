# Reviews

## 2027-01-09, of commit 1610764

I read the server and the page, and played scenes with the real page at the edges of each day, across midnight, with dialogs left open and with the mail relay down. On the built server I tried strangers, repeats, a canceling that races an acceptance, a kill and restart, odd text through a real relay, a mailbox that's full or gone, extreme dates, and the school of 200 households. I found no way to overfill a host, split siblings, book two hosts, or see another household's contact details.

Each case below starts afresh on March 1, 2027, in America/Chicago, with this school (`open_street` in src/single_days.tests). "The swap" is agreed that day: Ann hosts on March 5, and Bo on March 12.

| Household | Children | March 5 | March 12 | March 19 | March 26 |
|-|-|-|-|-|-|
| Ann | 2 | can host 2 | needs cover | needs cover | needs cover |
| Bo | 1 | needs cover | can host 3 | can host 3 | other plans |
| Cy | 1 | needs cover | needs cover | needs cover | needs cover |
| Di | 1 | other plans | can host 4 | can host 4 | can host 4 |

### Bugs, worst first

**1. One day of cover is owed twice if it's canceled and booked again on the day.**
- Input: with the swap, Bo learns at 7:00 am on March 5 that he can't host on March 12, and cancels with "other plans". That cancels today's cover too, so Find a swap offers him Ann for today. He asks her for it as a single day, and she accepts.
- Right answer: on March 6 Bo owes Ann one day. She took one day off and had his child once, and rule 8 in NOTES.md counts each day of cover exactly once.
- What it did: "Bo owes you 2 days", with two lines that are both dated March 5. The organizers' totals say 2 as well.
- If they swap March 5 for March 19 instead, and keep both days, they should be square. On March 20 it still says "Bo owes you 1 day", for March 5.
- It happens with single days alone too. Cy is booked at Bo's for March 12, cancels at 7:00 am that day, and is booked there again. She then owes Bo 2 days for March 12, and the limit of two stops her from asking Di for March 19.

**2. A held-up "canceled" email arrives after the same days have been agreed again.**
- Input: with the swap, the relay goes down and Bo cancels. Ten minutes later Ann proposes the same days, and he accepts. The relay comes back a minute after that.
- Right answer: Ann's last email about those days says that they're agreed, or makes plain that it's about an earlier swap. Bo's child is coming to her on March 5.
- What it did: she got "Your swap is agreed: Mar 5 and Mar 12", and then "Your swap is canceled: Mar 5 and Mar 12", which says "You won't host their 1 child on Fri, Mar 5, 2027". Nothing in its text tells the two swaps apart, so she could go to work that day.
- The order was wrong in all seven runs that I looked at, with outages from a minute to three hours, even when the relay was back before the new proposal. The screens were right.

**3. The cancel dialog says "No proposal or request will close", and one closes with nobody told.**
- Input: Bo changes March 19 and 26 to "needs cover". He's booked at Di's for March 19 as a single day, and his request to her for March 26 is waiting. With the swap, he opens the dialog at 7:00 am on March 12, chooses "other plans", and cancels.
- Right answer: the dialog doesn't promise that nothing will close. Owing Ann a day takes him to the limit of two, which closes his request, as NOTES.md says it should.
- What it did: it said "No proposal or request will close." His request for March 26 became "No longer possible", and neither he nor Di got an email. So he has been told that it's still waiting.

**4. A removed household is emailed its balance.**
- Input: with the swap, the admin removes Bo's household on March 8.
- Right answer: no balance in his email. NOTES.md and the ticket say that a removed household sees no balances, and the email about being let off leaves it out.
- What it did: his email ends "Fri, Mar 5 counts as given. You owe Ann 1 day." The harm is small, and the owner may prefer to change the rule.

### For the owner to decide
I saw each of these. They follow the rules as written, or gaps that README.md or NOTES.md names, but could hurt someone.
- **A sick host with two families booked stays first on the list** (NOTES.md's open question). With the swap and Cy also booked for March 12, Bo can't choose "We can't host" when he cancels on Ann. Her email doesn't say that he can't, and she's offered Bo first for that day until he has canceled Cy's too.
- **A host can give a whole day and be owed nothing.** With the swap, the admin removes the March 12 closure at 4:00 pm on March 5. Ann, who has Bo's child with her, is emailed "You won't host their 1 child on Fri, Mar 5" and "No day counts as given". She's owed nothing if Bo is removed that evening, either, and nor is a host who cancels at 9:00 pm, having hosted. Letting off only lowers a debt, so nobody can put these right.
- **A day can be owed for half an hour.** A single day that's asked for and accepted at 11:30 pm on the day counts in full.
- **A guest who changes hosts on the morning owes both.** Cy cancels on Bo at 7:00 am on March 12 and goes to Di, and owes each a day. That holds even if Bo then says that he needs cover, as when he had told her by phone that he was ill.
- **Leaving gets someone out of their debts.** Cy owes two days, leaves, and is let in with a new household. She can ask again at once, and Ann is left being owed by a household with nobody in it.
- **Nobody is emailed when a request runs out.** Cy's request for March 5 ran out at 9:00 am. Her email came on March 9, when another household changed an answer.
- **Offering fewer places closes proposals with no warning,** though changing the answer itself asks first.
- **"They owe you a day" stays after that day has been claimed.** Bo owes Ann one, and she's booked with him for March 12. He's still shown that way for March 19, which would leave her owing him.
- **Free places can be read off the school's total.** For March 26 Cy is shown "4 places left", and Di as the only host.
- **Emails are lost in a long outage.** After 80 hours with the relay down, Ann was never emailed that Bo had canceled.

## 2027-01-09, a second review, of commit 649ba97

The code is the same as above, so those four bugs stand. I looked where that review didn't: accounts, invitations and shared households, the organizer's screens, and what each email says beside the others that the same change sends. With the real page I tried records that change under an open dialog, two adults editing at once, late and lost saves, the calendar file, and a phone's width with long names. On the built server I tried data saved by two older builds, admins who demote each other at once, wrong passwords, and unusual email addresses. A school of 500 households, 112 closures and 15,000 waiting proposals had no call that I timed take over 70 ms. I didn't try restoring a backup.

Each case starts afresh with the school above, and "the swap" is the same.

### Bugs, worst first

**5. Accepting a swap emails the other household that it won't host, on a day that has just been booked.** The mail relay is working throughout.
- Input: on Find a swap, Ann proposes her March 5 to Bo for his March 12, and also for his March 19, as in the ticket's case 4. Bo accepts the first.
- Right answer: Ann is told that the second proposal has closed, and nothing tells her that she won't host on March 5. Bo's child is coming to her that day.
- What it did: she got "Your swap is agreed: Mar 5 and Mar 12", and "Your proposal is no longer possible: Mar 5 and Mar 19". That one says "This is about your swap with Bo" and "You won't host their 1 child on Fri, Mar 5, 2027". Through a real relay it was her last email in 18 runs of 20, so she could go to work that day.
- It can be about the very same two days. Bo proposes the swap at 6:30 am on March 5, and it runs out. He proposes it again at 9:05 am, and Ann accepts. He's emailed that it's agreed, and then that "They won't host your 1 child on Fri, Mar 5, 2027" and "You won't host their 2 children on Fri, Mar 12, 2027".
- It happens with single days too. Ann proposes the swap and also asks Bo for March 12 alone. Whichever he accepts, she's emailed "They won't host your 2 children on Fri, Mar 12, 2027".

**6. A household can stop an organizer from removing it, by editing itself.**
- Input: on Households, the admin presses Remove for Bo. While the question is open, Bo saves a new introduction. The admin confirms. They do that five times.
- Right answer: Bo's household is removed the first time. Removal is how an organizer keeps children from a host, and src/roster.stet says that it "ignores the household's own edits, or it could stay in by making one after another". NOTES.md only refuses letting in for such a change.
- What it did: Bo was still "In the swap" after all five, and the page said "That wasn't saved, because this has changed since you opened it". A new household name stops it too. It only went through when he made no edit, so a script that saves every second or so would keep him in. The organizer would have to think of disabling his account.

**7. "The other adults keep the household", and then it's removed and its details are deleted.**
- Input: Kim shares Bo's household, which has a phone number and care notes, and no agreed swap. Bo presses Leave, and is told "The other adults keep the household and its swaps". Before he confirms, the admin disables Kim. Bo presses "Leave it".
- Right answer: he's stopped and given the warning for a last adult, that the household leaves the swap and its contact details are deleted. He agreed to something else, and it can't be undone.
- What it did: the household was removed with no warning. When Kim was enabled again, she found it out of the swap, with its phone number and care notes blank.
- The household is also removed if Kim leaves while Bo's question is open. It takes that timing, so it will be rare.

### For the owner to decide
I saw each of these. They follow the rules as written, but could hurt someone.
- **A host loses the care notes while the child is with her.** With the swap, the admin removes the March 12 closure at 11:00 am on March 5. Bo's phone number and "Peanut allergy" leave Ann's screen at once, though she's hosting his child then.
- **A snow day isn't emailed to a household that has any day unanswered.** The admin lists May 1, 2028, and then a snow day for tomorrow. Bo, who had answered for 2028, was emailed. Ann wasn't.
- **A household can pass itself off as another.** Once let in, Di renames her household "Bo" and herself "bo". Cy is offered two identical rows for March 12, and no organizer is told.
- **An invited adult can put the parent out, and nobody is told.** With the swap, Bo invites Kim, who removes him. The swap stands, and Bo, Ann and the admin get no email. Only Kim can invite him back.
- **Letting off a day that's already claimed puts the giver in debt.** Bo owes Ann a day, and she's booked with him for March 12. Letting him off says "Neither of you will owe the other a day", and on March 13 she owes him one.
- **An organizer can undo her own household's removal.** The admin removes the household of Di, an organizer. She lets it back in, and he isn't emailed. He has to demote her first.
- **A removed household that has no swap or proposal isn't emailed.** It only finds out by signing in.
- **Changing the number of children closes waiting requests with no warning.** Cy goes from one child to two, and her requests to Bo and Di both close, though each has room. Neither she nor Bo was emailed.
