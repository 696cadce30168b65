# The Household Pet

An imaginary pet that a scattered family shares. It picks something to do each hour, by the time of day, its hunger and the habits that praise has taught it. Its diary shows every hour and who encouraged it, beside a chart of its habits. It's a web page and its server, written in Stet.

    stet run --watch    # serves it at http://127.0.0.1:8081, and prints any mail. Needs Node 22.15.
    stet prove          # proves the claims
    stet test           # runs the tests. With --scripts, it also opens the built server in Chromium.
    stet accept         # records the stored types, after they change

Create an account with the code that's printed, adopt a pet, and invite people from its Household screen. NOTES.md says who may do what.

Two people in a household can't take the same name, whatever its capitals or spacing. Names that only look alike are allowed, such as "Ann" and "Ann.", or one with an invisible character or a letter from another alphabet. Capitals follow Unicode's default rules, so the Turkish "Işık" and "IŞIK" count as different.

## How a pet works
- **Parts of the day.** Morning starts at 7:00, afternoon at 12:00, evening at 17:00 and night at 22:00, in the pet's time zone. An hour belongs for good to the part in which it began. The organizer ticks the parts in which each activity is allowed.
- **Habits.** Each activity starts with a strength of 20. Praise adds 10 to what the pet is doing, in its giver's share for that part of the day. A share counts four times over in its own part, and once in the others. A scolding takes a quarter from the instinct and from every share. Each day a tenth of each share is forgotten, and a scolded habit recovers by 1.
- **Renaming** an activity in Settings changes only its wording. The diary is never rewritten, so the hours that had already begun keep the old name there.
- **Hunger** rises by 3 an hour, up to 100, and a meal ends it. A treat waits in a jar until the pet isn't full, and then takes away 10.
- **Choosing.** An allowed activity's chance follows its strength in that part of the day, times an urge that depends on its kind and on hunger (share/hunger.stet). While "Sleeps at night" is on, the urge to rest is five times as strong at night. The dice come from the pet's secret seed and the hour's number, so an hour turns out the same whenever it's worked out.

Start reading at src/life.stet and src/upbringing.stet, which are the pet itself. src/state.stet has the data and lists its rules, src/access.stet says who sees what, and the screens are in site/src/.

## What's proved, and what's only tested
Every proof is about calls that return, and takes Stet's store and sign-in on trust.

**Proved for every mutation,** including any that's added later. Each is also checked at every save.
- A pet only changes by time passing, by the one act that the same change writes in the diary, or by the organizer's edits to its name, looks, time zone, sleep, list or ticks. Changing an activity's name or ticks leaves its kind, its instinct and its praise as they are.
- An act goes in the diary under the caller's own name and the pet's latest hour, which can't be one that's over. A guest's can only be a treat. It does just what it says. Praise or a scolding shapes only the habit that the pet is acting on, once an hour for each person, and praise and treats are credited to the caller. Praise is for the part of the day in which the hour began.
- The hours that are saved are the ones that the pet would have had if left alone. No act, and no edit to its list, ticks, sleep or time zone, reaches it until it has caught up with the clock, or changes the hour that's under way or that hour's part of the day.
- Each hour that a pet lives gets a diary entry, and no entry is for an hour outside its life or one that hasn't begun. No hour can have two, since the hour is the entry's key. A new pet has no praise or treats and sleeps at night, and its first entry is what it's doing, which is allowed then.
- No two activities on a pet's list come to share a name. The rule and the code both compare names with Stet's `name_key`, and which spellings that counts as the same is only tested.
- Nothing saved in the diary is edited, or removed without its pet.
- Whoever leaves a household has their name saved as it was then, and that can't change while they're away. That the screens show it is only tested.
- Nobody comes to share a name with another member or a former one, by joining or by a change of name. Those who already share one may keep it. Which spellings count as the same, that a free name is accepted, and finding the former members whose names an early release didn't save, are only tested.
- Only the organizer deletes the pet, invites people, withdraws invitations, changes roles or removes someone else. Apart from whoever adopts the pet, nobody joins without using up an unexpired invitation.
- Removing someone leaves that pet with no invitations, so no earlier link works. That nothing is withdrawn by a change of role, or by removing someone who has already gone, is only tested.
- Starting from an empty store, each pet has exactly one organizer, and no two of its habits share an id. Rows that another release saved are checked for that when the server starts.
- Nobody goes over the limit on pets, by adopting one or by being handed one. That the limit is ten, and that their pets are counted correctly, is only tested.

**Proved for the calls that the page makes:**
- An extra visit, by anyone, makes no difference to the pet and the diary that a later visit saves. A member's visit is never refused, and brings the pet up to date or 90 days nearer.
- Everyone in a household can read any day of the diary, and any two of them are sent the same page and the same week.
- A page has just the hours that the pet lived on that day, each once and in order, with the activity, hunger, encouragers and treat that were saved. That no hour is missing from the pages also needs the time zone to stay within a day of UTC, and never to go back to the day before. Those two are only tested, for every zone until 2100.
- For each part of the day, the chart is sent each activity's ticks, its strength, and the chance that the pet would pick by at its present hunger, to the nearest percent. Each person's praise on it, and what the page draws, are only tested.
- A stranger gets one and the same refusal from every call that takes a pet's id, whatever is stored. This covers the calls that are listed in src/privacy.stet, and says nothing of timing.

**Proved for the functions that decide these:**
- An hour's part of the day follows from the clock time at which it begins, in the pet's time zone. Finding that clock time is only tested.
- The pet never begins an hour with an activity that isn't allowed in that part of the day.
- It draws one ticket for each hour, and does the activity that holds it. An allowed activity has as many tickets as its strength in that part times its urge, and five times that for rest at night if the pet sleeps. Any other has none. The table of urges, and that the dice are fair, are only tested.
- If each part of the day has an activity, the pet always has a ticket to draw. That each part has an activity, and each activity a part, is checked whenever a pet's list is made, changed or read from the disk. What a refusal says is only tested.
- Praise adds 10 to its giver's share for that part of the day, and to no other. That makes the habit 40 stronger in that part, and 10 in the others. Neither a scolding nor time adds to any share. A scolding takes a quarter of each, and a day's fading takes a tenth, both rounded up.
- A rename that's accepted gives that one activity the name that was typed, without the spaces at its ends, and changes nothing else in the pet's life. It's only accepted if the activity is on the list, under the name that the page says the person saw. That a good name is accepted, what a refusal says, what the page sends and the name on Home are only tested.
- Two pets that differ only in their activities' names pick the same activity for the next hour, and still differ only in those names. That they also take praise and scolding alike is only tested.
- A habit from before there were parts of the day is allowed in all four, and is as strong in each as it was. That such a pet then lives as it would have is only tested, against five weeks of the last release's own hours.
- An hour names exactly those whose praise of its activity still counted when it began, each once, beginning with the one whose praise counts most in that part of the day. The order of ties is only tested.
- Each hour adds 3 to hunger, up to 100, and a pet that isn't full then eats the oldest treat.
- Praise or a scolding is refused unless the pet is doing the activity that the page says the person saw. What the page says is only tested.
- The check of a visitor lets in just the household's members, and only the organizer is given its invitations.

**Checked at every save, and tested, but not proved:** only staff can set someone else's name, and nobody whose account is disabled becomes an organizer.

The compiler checks that a pet, its diary and its invitations are only opened through the check of a visitor, an invitation's code or a rule, or by the search at each start for former members whose names an early release didn't save. **Everything else is only tested.** That includes when fading happens, the limits on meals and treats, that a fair act or edit is accepted and is the one that was asked for, the acts, names and clock times on a diary's page, which days are in the week, what outsiders can learn from calls that take no pet's id, and all that the browser draws. src/model.tests compares the whole server with a plain model, through restarts and with the clock set back.

## Stet's parts
The page uses the starter's look, data_table, dialog, toasts, menus, tooltips, combobox, tabs, avatar and icons. The tabs choose the chart's part of the day. A pet's screens each have their own address, so those are links. The ticks are plain checkboxes and not a MultiSelect, so that all four show at once and each takes one press. Renaming uses the dialog, with a plain field and not a Draft, which would quietly follow a name that another screen has saved. The diary is a timeline in a fixed order, so it isn't a data_table. Stet has no part for charts, so those are drawn by hand.

## Putting it online
Stet's pages are experimental. The server starts with no settings, but nobody can join until it can send mail.

For a hosting service, run `stet release --verify --target x86_64-linux-gnu` and then `stet deploy docker`, which adds a Dockerfile and out/backup. Ship everything in out/, and give it these settings. `stet doc DEPLOY BACKUPS` has the rest.
- HOST=0.0.0.0 serves other machines, and PORT is 8080 by default. HOSTS lists the names that people call it by, separated by commas, such as notes.example.com or a router's nas.lan or nas.fritz.box. The server refuses any other, apart from an address or a local name such as localhost.
- STET_BEHIND_PROXY=https says that a proxy in front of it handles TLS. With no proxy, as on a local network, set it to `none`. Passwords and cookies then travel unencrypted.
- DATA is the folder that it saves in, which has to be on a disk that lasts. After the first start, set DATA_THERE=1, so that it won't start empty if that disk is missing. Back it up with `out/backup --from FOLDER --to NEW_FOLDER`, and never with cp.
- ADMIN_EMAIL and ADMIN_PASSWORD add an admin. Use an address that's yours, since its mail can reset the password. If no admin can sign in, a new address adds another.
- SMTP is the mail relay's HOST:PORT, and SMTP_LOGIN is user:password@HOST if it needs a login. MAIL_FROM is the sender's address, and SITE_URL is where a mail's links lead.

Back up before you deploy the release that adds daily routines. It opens older data as it is, but earlier releases can't read a pet that it has saved.

At /people, staff can invite and disable accounts. Admins give those roles, and can demote or disable each other.

**Before you open it to others, be warned of three things.**
- **Nobody takes over from an organizer whose account is disabled or lost.** Their household then can't invite or remove anyone, or edit or delete the pet. So have them hand over their pets before you disable them.
- **Hours that were saved under a wrong clock stay.** If the server's clock jumps ahead and someone visits a pet, those hours are in its diary for good. Once the clock is put right, the pet stands still until the clock catches up, and only restoring a backup undoes that. So keep the clock in sync.
- **Diaries are kept for ever, in the server's memory.** A pet that's visited takes up to about 3 MB a year, and all the data has to fit in half of the memory. Anyone can create an account and adopt ten pets, so there's no overall limit while sign-up is open. To close it, set `anyone_may_join` to false in share/joining.stet, and release again. Existing accounts go on working, and staff have to invite each new person at /people before a household's link can let them in.
