# Notes

## Rules that must always hold

### Who may see and do what
| | Organizer | Family | Guest | Anyone else |
|-|-|-|-|-|
| See the pet, its diary (with every note), its habits and its household | yes | yes | yes | no |
| Leave a treat | yes | yes | yes | no |
| Feed, praise and scold | yes | yes | no | no |
| Name the pet, list what it can do and when, rename those activities, and set its time zone and whether it sleeps at night | yes | no | no | no |
| Invite people, withdraw invitations, change roles and remove people | yes | no | no | no |
| Delete the pet | yes | no | no | no |

- The site's staff and admins look after accounts. To a household they count as anyone else.
- A pet always has exactly one organizer.
- Nobody joins a household without an invitation, and an invitation lets in one person, once.
- Nobody does anything in another person's name.
- Nothing that someone does after they've left changes what the household is shown.

### Names, presses and removals
- No change makes two people in a household, or two activities on a pet's list, share a name, even when two changes arrive at the same moment. Former members count, by the name that they left with.
- On every screen, no name or note changes how the words around it read, whenever it was saved. In the diary, each person's name visibly stands out from those words.
- The page never says that a press worked when it did nothing, and a true repeat is never saved twice. An act in a later hour is never a repeat, and nor is a change that has been undone since.
- A removal takes away only what its question described. Once a person is removed, no link to that household that was made before lets anyone in.

### The pet and its diary
- Praise strengthens only what the pet was doing just beforehand, and is credited to the person who gave it.
- Whatever anyone does for the pet is in the diary, and does just what the diary says.
- Everyone reads the same diary. It covers every hour since the pet was adopted exactly once, and never runs ahead of the clock.
- Nothing changes an hour that has begun, or the part of the day that it belongs to, however long it is since anyone visited. So what's in the diary is never rewritten, and is only removed along with the pet.
- Looking more often never changes what the pet does.
- Each activity is allowed in some part of the day, and each part has an activity. So the pet always has something to do.
- It picks by exactly the chances that its habits, its hunger, its ticks and its sleep give, and those are the chances that the chart shows. So it never begins an hour with an activity that isn't allowed then.
- Renaming an activity changes only its wording. The pet keeps all that it has learned, and picks just as it would have.

## Other rules

### Caring for a pet
- "Just beforehand" is what the pet is doing when the praise arrives. If it has moved on from what the person saw, they're told why the praise is refused. If it has come back to that activity since, the praise counts.
- Each person may have three treats waiting. Any act can have a note of up to 140 characters.
- A pet whose hunger is under 20 is full, and refuses a meal. It never falls ill or dies, and no scolding rules an activity out altogether.
- Of two people whose praise counts equally in an hour, the diary first names the one who has had some praise there for longer without a break, in any part of the day. A single praise lasts about ten days.

### Time
- Hours begin on UTC's hours, so at half past in India. The diary's days follow the pet's time zone, which starts as that of the organizer's device. A reader elsewhere also sees their own time.
- Home says the part of the day in which the pet's present hour began, and the chart opens on that part. So in India it's night until 7:30. The window in its room goes by the clock, and shows the moon from 20:00 to 7:00.
- After more than 90 days without a visit, an act or a change to the list, the ticks, the switch or the time zone is refused until the diary has caught up. Opening any of the pet's screens does that.
- While the server's clock is behind the pet, acts count for the pet's latest hour, and someone who joins has missed nothing.

### The list of activities
- A pet has from 1 to 24 activities. A new one starts with all four parts ticked. Of those that adoption suggests, only napping and chewing slippers are ticked for the night, and dozing in the sun isn't ticked for the evening either.
- An adoption, an edit or a removal that would leave an activity with no part, or a part with no activity, is refused whole, and the message names each of them.
- In Settings, each tick and the switch are saved as they're pressed.
- The pet finishes its hour whatever happens to that activity. If it's unticked, it can still be praised or scolded, and its praise goes on fading. If it's removed, it can't be.
- A new name shows at once in Settings, on the chart and on Home, and in the diary and the week from the next hour. If the activity is removed before then, Home goes back to the diary's wording.
- Anyone in the household can choose a part on the chart, which changes nothing for anyone else. An activity that isn't allowed then is marked so, and comes last.
- A pet from before there were parts of the day has the switch off, and its earlier praise stays a share of its own, which counts once in every part.

### Names
- An activity's name has 1 to 50 characters once the spaces at its ends are dropped. A pet's own name only loses ASCII spaces from its ends.
- Anyone may keep the name that a household knows them by, even if they left with it, and an activity may keep its own. So two people who already share a name keep it until one changes it, and may respell it, or leave and come back with it. One of two such activities may change its capitals, but can't take the other's spacing. Renaming an activity, or coming back under a new name, frees the old one.
- A person's new name is refused if it's taken in any household that they're now in, and the message names the pet. So is accepting an invitation if their name is taken there. The link isn't used up, and its page says why and lets them change their name.
- A name or a note is saved with any characters that set the direction of text, but is shown without its overrides, embeddings and isolates. One in Hebrew or Arabic runs right to left within its own place in the line.

### Screens
- No message that appears at the foot of the window covers the navigation, on a phone or anywhere else.
- Renaming or removing an activity, or deleting a pet, is refused if it no longer has exactly the name that the screen gave, and the refusal gives its present name. A name that was changed and changed back counts as unchanged. If the activity has gone, the organizer is told that. In Rename, what was typed stays, and a button lets the organizer rename it under its present name.
- The question before a person is removed says how many invitations still work. If a working link wasn't among those, nothing happens, and it's asked again with the new count. If the person had already gone, it's refused, and the organizer is told how many links still work. A change of their name doesn't stop it, or they could dodge it that way.

### Households
- A household has up to 40 people, counting invitations.
- A member who opens an invitation doesn't use it up. No invitation works while the organizer's account is disabled.
- The organizer can't leave until they've handed the job to someone else. Handing over withdraws all of that pet's invitations, as removing someone does, but leaving by choice withdraws none. A link that's made afterward works for anyone, the removed person included.
- When someone leaves, their praise, their treats and their part in the diary stay, under the name that they left with. If an early release didn't save that name, the one that they have when the server next starts is kept in its place.
