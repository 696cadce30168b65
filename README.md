# The Household Pet

An imaginary pet that a scattered family shares. It picks something to do each hour, by its hunger and by the habits that praise has taught it. Its diary shows every hour and who encouraged it, beside a chart of its habits. It's a web page and its server, written in Stet.

    stet run --watch    # serves it at http://127.0.0.1:8081, and prints any mail. Needs Node 22.15.
    stet prove          # proves the claims
    stet test           # runs the tests. With --scripts, it also opens the built server in Chromium.
    stet accept         # records the stored types, after they change

Create an account with the code that's printed, adopt a pet, and invite people from its Household screen. NOTES.md says who may do what.

## How a pet works
- **Habits.** Each activity starts with a strength of 20. Praise adds 10 to what the pet is doing, and a scolding takes away a quarter. Each day a tenth of the praise is forgotten, and a scolded habit recovers by 1.
- **Hunger** rises by 3 an hour, up to 100, and a meal ends it. A treat waits in a jar until the pet isn't full, and then takes away 10.
- **Choosing.** An activity's chance follows its strength, times an urge that depends on its kind and on hunger (share/hunger.stet). The dice come from the pet's secret seed and the hour's number, so an hour turns out the same whenever it's worked out.

Start reading at src/life.stet and src/upbringing.stet, which are the pet itself. src/state.stet has the data and its rules, src/access.stet says who sees what, and the screens are in site/src/.

## What's proved, and what's only tested
**Proved for the functions that decide these,** whenever they return:
- An extra look on the way changes neither the pet nor its diary.
- Praise that's accepted adds 10 to the habit that the pet is acting on, and changes no other. A scolding strengthens nothing, and giving a meal or a treat changes no habit.
- The check of a visitor lets in just the household's members. It never grants a guest the right to feed, praise or scold, or anyone but the organizer the right to organize. That each call asks for the proper right is tested.

**Proved for every mutation,** taking Stet's store on trust:
- Each hour that a pet lives gets a diary entry, and no entry is for an hour that hasn't begun. No hour can have two, since the hour is the entry's key.
- Nothing saved in the diary is edited, or removed without its pet.
- An act goes in the diary under the caller's own name and the pet's latest hour, and a guest's can only be a treat.
- Only the organizer invites people, changes roles or removes someone else. Apart from whoever adopts the pet, nobody joins without using up an unexpired invitation.

**Checked at every save, and tested, but not proved.** A change that breaks one of these saves nothing.
- The hours that are saved are the ones that the pet would have had if left alone, and nothing is done to it until it has caught up with the clock.
- Only the habit that it's acting on is shaped, and a guest changes nothing about it but the jar.
- Only the organizer renames it, edits its list or deletes it, and there's exactly one organizer.
- The diary has no hour from outside the pet's life.

The compiler checks that a pet, its diary and its invitations are only opened through the check of a visitor, an invitation's code or a rule. **Everything else is only tested.** That includes the odds, hunger and fading, who is named as having encouraged an hour, refusing praise from a screen that's behind, splitting the diary into days, that everyone is sent the same diary and outsiders none of it, and all that the page shows.

## Stet's parts
The page uses the starter's look, data_table, dialog, toasts, menus, tooltips, combobox, avatar and icons. It leaves widgets/tabs, since each of a pet's screens has its own address, and so is a link. The diary is a timeline in a fixed order, so it isn't a data_table. Stet has no part for charts, so those are drawn by hand.

## Putting it online
Stet's pages are experimental. The server starts with no settings, but nobody can join until it can send mail.

For a hosting service, run `stet release --verify --target x86_64-linux-gnu` and then `stet deploy docker`, which adds a Dockerfile and out/backup. Ship everything in out/, and give it these settings. `stet doc DEPLOY BACKUPS` has the rest.
- HOST=0.0.0.0 serves other machines, and PORT is 8080 by default. HOSTS lists the names that people call it by, separated by commas, such as notes.example.com or a router's nas.lan or nas.fritz.box. The server refuses any other, apart from an address or a local name such as localhost.
- STET_BEHIND_PROXY=https says that a proxy in front of it handles TLS. With no proxy, as on a local network, set it to `none`. Passwords and cookies then travel unencrypted.
- DATA is the folder that it saves in, which has to be on a disk that lasts. After the first start, set DATA_THERE=1, so that it won't start empty if that disk is missing. Back it up with `out/backup --from FOLDER --to NEW_FOLDER`, and never with cp.
- ADMIN_EMAIL and ADMIN_PASSWORD add an admin. Use an address that's yours, since its mail can reset the password. If no admin can sign in, a new address adds another.
- SMTP is the mail relay's HOST:PORT, and SMTP_LOGIN is user:password@HOST if it needs a login. MAIL_FROM is the sender's address, and SITE_URL is where a mail's links lead.

Anyone can create an account, unless share/joining.stet says otherwise. At /people, staff can invite and disable accounts. Admins give those roles, and can demote or disable each other.
