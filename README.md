# The Household Pet

The Household Pet is a web app for a family that lives apart and would like a pet to share. The pet is imaginary. Each hour it picks something to do, by the time of day, its hunger and the habits that praise has taught it. Everyone reads the same diary, which shows each hour and who encouraged it, beside a chart of its habits.

Whoever adopts a pet is its organizer, who lists what it can do and invites the others into its household. Family members feed, praise and scold it, and guests can only leave treats. One server holds many households. The page and the server are both written in Stet.

## Try it
You need Stet, and Node 22.15 or later. Start the server from this folder, and leave it running:

    stet run --watch

1. **Create an account.** Open http://127.0.0.1:8081 and press "Create an account". Enter the email `ann@example.com`, the name `Ann` and a password such as `purring-teapot`, and press "Join". No mail is really sent, so copy the code from the mail that the server prints in your terminal. Enter it, and press "Join" again.
2. **Adopt a pet.** Press "Adopt a pet", name it `Biscuit`, keep the suggested activities, and press "Bring it home". Its Home screen says what it's doing this hour, such as "Biscuit is napping".
3. **Invite someone.** Go to "Household", type `Bo` under "Who is it for?", and press "Make a link" and then "Copy". A link works once, for whoever has it, and lasts 14 days. Open it in a private window, so that Ann stays signed in. Create an account there as before, with `bo@example.com` and the name `Bo`, and press "Accept the invitation".
4. **Praise the pet.** In Bo's window, type `Good cat` in the field above the buttons, and press "Praise".
5. **See what that did.** Go back to "Home" in Ann's window. The diary says `Bo praised this: “Good cat”` under the present hour. In the chart of habits, that activity has grown from 20 to 60, and the key marks the new part of its bar as "Bo's praise".

Biscuit is now likelier to do that again, most of all at this time of day. When it does, the diary will say "Encouraged by Bo". Press Ctrl-C to stop the server. Your pet is kept for the next time that you start it.

## How a pet works
Nothing runs while nobody is there. Whenever someone visits, the server works out the hours since the last visit, by these rules.
- **Parts of the day.** Morning starts at 7:00, afternoon at 12:00, evening at 17:00 and night at 22:00, in the pet's time zone. An hour belongs for good to the part in which it began. The organizer ticks the parts in which each activity is allowed.
- **Habits.** Each activity starts with a strength of 20, which is its instinct. Praise adds 10 to what the pet is doing, in its giver's share for that part of the day. A share counts four times over in its own part, and once in the others. A scolding takes a quarter from the instinct and from every share. Each person may praise or scold once in an hour. Each day a tenth of each share is forgotten, and a scolded habit recovers by 1.
- **Renaming** an activity in Settings changes only its wording. The diary is never rewritten, so the hours that had already begun keep the old name there.
- **Hunger** rises by 3 an hour, up to 100, and a meal ends it. A treat waits in a jar until an hour begins in which the pet isn't full, and then takes away 10.
- **Choosing.** An allowed activity's chance follows its strength in that part of the day, times an urge that depends on its kind and on hunger (share/hunger.stet). While "Sleeps at night" is on, the urge to rest is five times as strong at night. The dice come from the pet's secret seed and the hour's number, so an hour turns out the same whenever it's worked out.

## What's proved, and what's only tested
Stet's compiler proves a rule for every possible input, while a test only tries some. In short, it's proved that praise strengthens only what the pet is doing, that everyone reads the same diary, that it has each hour exactly once, that looking more often changes nothing, and that a guest's only act is to leave a treat. The screens, the limits on meals and treats, and the fairness of the dice are only tested. The rest of this section gives the exact terms.

The proofs are about the server. They cover calls that finish, and take Stet's store and sign-in on trust. Three gaps are shared by many of the rules below:
- **All that the page does is only tested.** That's what it sends, what it draws, whether a press is a repeat, and whether it's right to say that something worked.
- **Most rules say what can't happen.** That a fair request is accepted and changes the thing that was asked for, and what a refusal says, are only tested, unless a rule says otherwise.
- **Which spellings count as the same name is only tested.** Capitals and spaces at either end don't count, and nor does the number or kind of spaces between words.

**Proved for every call that changes data** (a mutation), including any that's added later. Each is also checked at every save. An *act* is praise, a scolding, a meal or a treat.
- A pet only changes by time passing, by an act that goes in the diary, or by the organizer's edits to its name, looks, time zone, sleep, list or ticks.
- Changing an activity's name or ticks leaves its kind, its instinct and its praise as they are.
- An act goes in the diary once, under the name of whoever did it, and does just what the diary says. It's never added to an hour that's over. A guest's can only be a treat.
- Praise or a scolding shapes only the habit that the pet is acting on, once an hour for each person. Praise and treats are credited to their giver, and praise is for the part of the day in which the hour began.
- The pet spends the hours since the last visit as it would have if left alone. No act, and no edit to its list, ticks, sleep or time zone, changes an hour that has begun, or that hour's part of the day.
- Each hour that a pet lives has exactly one diary entry. No entry is for an hour outside its life, or one that hasn't begun by the server's clock.
- Nothing saved in the diary is edited, or removed without its pet. But its days and clock times are shown in the pet's present time zone, so a move shifts them all, and members are shown by their present names.
- A new pet has no praise or treats, sleeps at night, and starts with an activity that's allowed then.
- No two activities on a pet's list come to share a name. Two that already share one may keep it.
- Nobody comes to share a name with another member or a former one, by joining or by a change of name. Those who already share one may keep it.
- Whoever leaves a household has their name saved as it was then, and that can't change while they're away. An early release didn't save those names, and filling them in is only tested.
- Only the organizer deletes the pet, invites people, withdraws invitations, changes roles or removes someone else.
- Apart from whoever adopts the pet, nobody joins without using up an unexpired invitation. That they need its link, and that it lasts 14 days, are only tested.
- Removing someone withdraws all of that pet's invitations, so no earlier link works. That a change of role withdraws none is only tested.
- Each pet has exactly one organizer, and no two of its habits share an id. Data from an earlier release is checked for both when the server starts.
- Nobody goes over the limit on pets, by adopting one or by being handed one. That the limit is ten, and that their pets are counted correctly, is only tested.

**Proved for the calls that the page makes:**
- An extra visit, by anyone, makes no difference to the pet or its diary. A member's visit is never refused, and brings the pet up to date, or 90 days nearer.
- Everyone in a household can read any day of the diary, and they're all sent the same page and the same week.
- A day's page has the hours that the pet lived on that day, each once and in order, with the activity, hunger, encouragers and treat that were saved. This assumes that a time zone stays within a day of UTC, and that its date never goes backward, which is tested for every zone until 2100.
- For each part of the day, the chart is sent each activity's ticks, its strength, and its chance at the pet's present hunger, to the nearest percent. Each person's share of a bar is only tested.
- Removing someone is refused if they've already gone, or if a link still works that the page didn't say it had counted. That the question gives that count is only tested.
- A stranger who asks about a pet always gets the same refusal, whether or not it exists. This covers the calls that are listed in src/privacy.stet, and says nothing of how long they take.

**Proved for the functions that decide these:**
- An hour's part of the day follows from the clock time at which it begins, in the pet's time zone. Finding that clock time is only tested.
- The pet never begins an hour with an activity that isn't allowed in that part of the day.
- It picks each hour's activity as in a raffle. An allowed activity has as many tickets as its strength in that part times its urge, and five times that for rest at night if the pet sleeps. Any other has none. The table of urges, and that the draw is fair, are only tested.
- The pet always has something to do, as long as each part of the day has an activity. That, and that each activity has a part, is checked whenever a list is made, changed or read from the disk.
- Praise adds 10 to its giver's share for that part of the day, and to no other. That makes the habit 40 stronger in that part, and 10 in the others.
- A scolding takes a quarter of each share, and a day's fading takes a tenth, both rounded up. Neither adds to any share. When fading happens, and how much the instinct drops and recovers, are only tested.
- An hour names exactly those whose praise of its activity still counted when it began, each once, beginning with the one whose praise counts most in that part of the day. The order of ties is only tested.
- Each hour adds 3 to hunger, up to 100, and a pet that isn't full then eats the oldest treat.
- Praise or a scolding is refused if the pet isn't doing the activity that the person's screen showed.
- A rename or a removal is refused if the activity has gone, or no longer has the name that the organizer's screen showed. A removal leaves the other activities as they are. A pet isn't deleted under a name that it no longer has.
- A rename gives that one activity the name that was typed, and changes nothing else about the pet. Spaces of any kind are dropped from its ends, as they are from a new activity's.
- An activity's name never sways what the pet picks. That it takes praise and scolding as before is only tested.
- A habit from before there were parts of the day is allowed in all four, and is as strong in each as it was. That such a pet then lives as it would have is only tested, against five weeks of hours from the release before.
- Only a household's members pass the check of a visitor, and only its organizer is given its invitations.

**Checked at every save, and tested, but not proved:** only staff can set someone else's name, and nobody whose account is disabled becomes an organizer.

The compiler checks that code can only read a pet, its diary and its invitations in four ways: for a visitor who has passed that check, by an invitation's link, to check the rules above, and to fill in former members' names as the server starts.

**Everything else is only tested.** That includes the limits on meals and treats, the acts, names and clock times on a diary's page, which days are in the week, the activity's name on Home, that no name or note reorders the words around it, and what outsiders can learn from calls that aren't about one pet. src/model.tests compares the whole server with a plain model, through restarts and with the clock set back.

## Finer points
NOTES.md has a table of who may do what, and the smaller rules that aren't told here.

### Names
Two people in a household can't take the same name, and nor can two of a pet's activities, whatever its capitals or spacing. Names that only look alike are allowed, such as "Ann" and "Ann.", or one with an invisible character or a letter from another alphabet. Capitals follow Unicode's default rules, so the Turkish "Işık" and "IŞIK" count as different.

### Pressing again after an outage
The page resends a lost save by itself, and that's never saved twice. If it still hasn't heard after about 40 seconds, it says that the change may or may not have been saved. Pressing again in that tab then goes like this:
- **It's a repeat** if it's the same act with the same note, in the same hour of both the pet's day and the device's clock. So is the same invitation or adoption, while the link or the pet from the first press is still there. A repeat is saved once, and the page says so.
- **Anything else is new,** such as an act in a later hour, or a change that has been undone since. If the earlier press was saved, the new one may be stopped once, with a message that it wasn't sent. What was typed stays, and the next press carries it out. Other changes, such as adding an activity or removing someone, always count as new, since making one twice changes nothing more.
- Once the page has said what became of the first press, or after leaving the screen, a reload or 23 hours, every press is new. So is one in another tab.

### Known limits
- A guest can pass for someone else by taking a name that only looks like theirs, and an activity's whole name can be an invisible character.
- Praise stays with an activity when it's renamed, so the diary can say that someone encouraged "biting the postman" when they praised "chasing a ball".
- An expired invitation takes up one of a household's 40 places until it's withdrawn. A disabled organizer's link still opens, and is only refused when it's accepted.
- A reload empties the adoption form.
- The chart has eight colors, so they repeat from the ninth person who praises.
- On a phone, a message about a name that's one very long word runs off the screen. At 320 pixels wide, two of the labels above the week overlap.

## Working on it
Start reading at src/life.stet and src/upbringing.stet, which are the pet itself. src/state.stet has the data and leads to its rules, src/access.stet says who sees what, and the screens are in site/src/. AGENTS.md says what to keep in mind as you change it.

    stet test      # runs the tests. With --scripts, it also opens the built server in Chromium.
    stet prove     # proves the claims
    stet accept    # records the stored types, after they change

### Stet's parts
The page uses the starter's look, data_table, dialog, toasts, menus, tooltips, combobox, tabs, avatar and icons. The tabs choose the chart's part of the day. A pet's screens each have their own address, so those are links. The ticks are plain checkboxes and not a MultiSelect, so that all four show at once and each takes one press. Renaming uses the dialog, with a plain field and not a Draft, which would quietly follow a name that another screen has saved. The diary is a timeline in a fixed order, so it isn't a data_table. The questions before a removal send what they said themselves, and not a `Seen`, so that a tick or a link that has been used doesn't stop one. Stet has no part for charts, so those are drawn by hand.

## Putting it online
Stet's pages are experimental. The server starts with no settings, but nobody can join until it can send mail.

For a hosting service, run `stet release --verify --target x86_64-linux-gnu` and then `stet deploy docker`, which adds a Dockerfile and out/backup. Ship everything in out/, and give it these settings. `stet doc DEPLOY BACKUPS` has the rest.
- HOST=0.0.0.0 serves other machines, and PORT is 8080 by default. HOSTS lists the names that people call it by, separated by commas, such as notes.example.com or a router's nas.lan or nas.fritz.box. The server refuses any other, apart from an address or a local name such as localhost.
- STET_BEHIND_PROXY=https says that a proxy in front of it handles TLS. With no proxy, as on a local network, set it to `none`. Passwords and cookies then travel unencrypted.
- DATA is the folder that it saves in, which has to be on a disk that lasts. After the first start, set DATA_THERE=1, so that it won't start empty if that disk is missing. Back it up with `out/backup --from FOLDER --to NEW_FOLDER`, and never with cp.
- ADMIN_EMAIL and ADMIN_PASSWORD add an admin. Use an address that's yours, since its mail can reset the password. If no admin can sign in, a new address adds another.
- SMTP is the mail relay's HOST:PORT, and SMTP_LOGIN is user:password@HOST if it needs a login. MAIL_FROM is the sender's address, and SITE_URL is where a mail's links lead.

Back up before you deploy the release that adds daily routines. It opens older data as it is, but earlier releases can't read a pet that it has saved.

At /people, staff can invite and disable accounts. Admins give those roles, and can demote or disable each other.

**Before you open it to others, be warned of three things.**
- **Nobody takes over from an organizer whose account is disabled or lost.** Their household then can't invite or remove anyone, or edit or delete the pet. So have them hand over their pets before you disable them.
- **Hours that were saved under a wrong clock stay.** If the server's clock jumps ahead and someone visits a pet, those hours are in its diary for good. Once the clock is put right, the pet stands still until the clock catches up, and only restoring a backup undoes that. So keep the clock in sync.
- **Diaries are kept for ever, in the server's memory.** A pet that's visited takes about 3 MB a year if two people praise it daily, and 6 MB if ten do. A larger household takes more, and all the data has to fit in half of the memory. Anyone can create an account and adopt ten pets, so there's no overall limit while sign-up is open. To close it, set `anyone_may_join` to false in share/joining.stet, and release again. Existing accounts go on working, and staff have to invite each new person at /people before a household's link can let them in.
