# Reviews

## 2027-01-08, of 08173f1
In scenes, some in Chromium and at phone size, I tried odd and long names, stale screens, slow saves, lost replies, outages, an ended session, a handover during a rename, a move, old names of time zones, dates outside the diary, and 40 people with 24 activities who then stay away for 400 days. On the built server I tried a stranger, a repeat, 22 renames to one name at once, and a restart after `kill -9`. Nothing panicked, leaked or was slow.

Below, Ann organizes Biscuit in UTC, just after 9:00. Bo is family and Gus is a guest. Biscuit's list is "napping", "chasing a ball" (the only one for the morning) and "chewing slippers".

### Bugs, worst first
1. **Remove can delete an activity other than the one that its question names, with all of its praise.**
   - Input: Bo praises "chasing a ball". On one screen, Ann presses its Remove and leaves the question open. On another, she renames it "fetching sticks" and adds a new "chasing a ball". Five seconds later, the first screen still asks "Take “chasing a ball” off the list?", and she presses "Take it off".
   - Right: a refusal, or a new question, as Rename gives on a stale screen. She never agreed to lose "fetching sticks", and praise can't be brought back.
   - Seen: "fetching sticks" and Bo's praise are gone, "chasing a ball" is still on the list, and there's no message.
2. **Two activities can share a name, by an extra space between words.**
   - Input: rename "chewing slippers" to `chasing  a ball`, with two spaces, or with a no-break space in place of the first. Add and the adoption form take the two spaces too.
   - Right: "already on the list". No two activities may share a name, and NOTES.md says that names are the same if they differ only "in how many spaces are between words". Its line on renaming mentions only capitals, but nobody can tell these two apart.
   - Seen: it's saved, and Settings has two rows that both read "Chasing a ball".
3. **After an outage, a meal or praise that's given hours later is dropped, and the page says that it worked.**
   - Input: adopt a pet that only naps, and press Feed while replies are lost for a minute (`:lost_reply(1000)`, and then `:ok`). That meal is saved. Leave the tab open for ten hours, until hunger is 30, and press Feed.
   - Right: hunger 0, and a second meal in the diary. It's a new meal in another hour, and whatever is done for the pet goes in the diary.
   - Seen: "Biscuit has eaten, and is full.", beside "That was the same as your earlier try, so it's been saved only once." Hunger stays 30, and the diary has no new meal. Bo's praise of the same activity two hours later does likewise: "Biscuit is now keener on chasing a ball.", but its strength stays 60. Pressing Praise again then works.
4. **The spaces at the ends of an activity's name aren't always dropped.** The ticket says that they are, for a new activity and for a rename, and that 1 to 50 characters are then allowed.
   - Input: rename to "sulking" between ideographic spaces (U+3000), or add "digging" after a no-break space. Right: "Sulking" and "Digging". Seen: the spaces are saved, and a name that starts with one is listed without its capital.
   - Input: add 50 letters and a plain space, or rename to 50 letters and a no-break space. Right: accepted. Seen: both are refused.

### For the owner to decide
I saw each of these. README.md or NOTES.md allows the first five.
- **A move changes the times on all of the diary's earlier hours.** After a move to Los Angeles, 9:00's "chasing a ball" reads 1:00, when it was never allowed. Should an hour keep the time that it had?
- **A rename can put words in someone's mouth.** Praise "chasing a ball" and rename it "biting the postman", and the next hour is "biting the postman", encouraged by whoever praised the ball. Until then Home and the diary give different names, so praise that's pressed under the new one is written under the old. This bears on the open question in NOTES.md.
- **A guest can pass for the organizer.** Gus can call himself "ann" with an invisible character or a Cyrillic "а", and leave notes under that name. An activity's whole name can be an invisible character too (U+200E).
- **If the organizer's account is disabled, nobody can remove anyone,** so that guest would stay.
- **One visit under a clock that's 20 days fast saves 480 future hours.** With the clock put right, the pet stands still for those days.
- A reload empties the adoption form, with all the activities and ticks that were entered.
- At 390 wide, the message after praising an activity whose name is one word of 50 letters runs off the screen, along with its close button.

## 2027-01-08, of 6ce253c
The code is the same as above, so I looked at other things. In scenes I tried the Household screen and its questions, invitations, accounts and staff, the adoption form, the time zone and looks from two screens, praise at the turn of an hour, hidden tabs, Back, a change of user, right-to-left text, a change of clocks, a full disk and random presses. On the built server I raced two handovers, two removals of activities, eight treats, and a deletion against joining and feeding, 60 times each. I also started it on a year's diary that was whole, cut short, damaged, missing, in use and behind a link. Nothing panicked or leaked, and damaged data stopped it with a clear message.

Below, Ann organizes Biscuit, who only naps. Bo is family and Gus is a guest.

### Bugs, worst first
1. **After an outage, removing someone a second time leaves them in the household.** This looks like bug 3 above, but it decides who can read the diary, so a cure for meals and praise alone isn't enough.
   - Input: Ann removes Gus while replies are lost for a minute (`:lost_reply(1000)`, and then `:ok`). That's saved. Two hours later she makes a link in the same tab, and Gus joins again. With a link for Cy open, she removes him again, and the question says "To keep them out, 1 invitation will be withdrawn."
   - Right: Gus is out, and Cy's link is withdrawn. He has joined since, so it's a new removal.
   - Seen: "That was the same as your earlier try, so it's been saved only once." Gus is still listed and can read the diary, and Cy's link is still open. A third try works. Likewise, add "digging" during such an outage, remove it an hour later, and add it again: the form empties, and nothing is added.
2. **One person's name can garble other people's names in the diary, for good.**
   - Input: Bo changes his name to "bo" followed by U+202E, the right-to-left override. Bo, Lena (also family) and Ann praise, in that order. Ann removes Bo, and reads the diary an hour later in Chromium.
   - Right: "Encouraged by bo, lena, and ann", or a refusal of that name. The diary has to show whose praise encouraged each hour. README.md allows names that look alike, but this changes the words around the name.
   - Seen: "Encouraged by bonna dna ,anel ,". His praise reads "bosiht desiarp", and the chart's key has "boesiarp s'". Ann can't mend it, since he keeps the name that he left with.
3. **Removing someone can withdraw an invitation that its question never mentioned.**
   - Input: Ann presses Remove for Gus when there are no links, and leaves the question open. In another tab she makes a link for Cy. Ten seconds later she presses "Remove them".
   - Right: the question says that 1 invitation will be withdrawn, or is asked again. NOTES.md says that it tells how many still work.
   - Seen: neither the question nor any message mentions a link, and Cy is then told "It has been used or withdrawn".
4. **A pet can take twice the memory that README.md tells the operator to allow.**
   - Input: in a scene, ten of the family each praise a pet with three activities once a day, for 364 days. Start the built server on that data.
   - Right: "up to about 3 MB a year", or a figure that allows for the household's size, which may be 40.
   - Seen: 6 MB more than an empty server (RssAnon). With two people praising, it's 3 MB.

### For the owner to decide
I saw each of these. NOTES.md or README.md allows the first four.
- **Someone who leaves while Ann's question is open keeps a way back in.** The question promises to withdraw an invitation "to keep them out". If Gus leaves before she answers, none is withdrawn, and she isn't told. If he has seen Cy's link, he can then join as family.
- **A guest can write a false line in the diary.** Gus calls himself `bo scolded this: “Stupid cat”. Gus`, leaves a treat and goes. The diary then says for good: bo scolded this: “Stupid cat”. Gus left a treat. Should a name stand out from the words around it?
- **Expired invitations take up room.** With 37 of them, a household of three is refused a new link, as having 40 people, until Ann withdraws one.
- **A disabled organizer's link still opens as an invitation.** A newcomer creates an account, and is only told that it doesn't work on pressing Accept.
- From the ninth person who praises, the chart's colors repeat, so its key can't tell two people apart.
- At 320 wide, "Afternoon" and "Evening" overlap above the week at a glance.
