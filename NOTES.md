# Notes

## Rules that must always hold

### Who may see and do what
| | Organizer | Family | Guest | Anyone else |
|-|-|-|-|-|
| See the pet, its diary, its habits and its household | yes | yes | yes | no |
| Leave a treat | yes | yes | yes | no |
| Feed, praise and scold | yes | yes | no | no |
| Name the pet, list what it can do and when, rename those activities, and set its time zone and whether it sleeps at night | yes | no | no | no |
| Invite people, withdraw invitations, change roles and remove people | yes | no | no | no |
| Delete the pet | yes | no | no | no |

- A pet always has exactly one organizer.
- Nobody joins a household without an invitation, and an invitation lets in one person, once.
- Once someone is removed, no link to that household that was made before lets anyone in.
- Nobody does anything in another person's name.
- No change of name, and nobody's joining, makes two people in a household share a name, even when two of them act at the same moment. Former members count, by the name that they left with.
- Nothing that someone does after they've left changes what the household is shown.
- The site's staff and admins look after accounts. To a household they count as anyone else.

### Presses and questions
- The page never says that a press worked when it did nothing, and a true repeat is never saved twice. An act in a later hour is never a repeat, and nor is a change that has been undone since.
- A removal takes away only what its question described.

### The pet
- Praise strengthens only what the pet was doing just beforehand, and is credited to the person who gave it.
- Whatever anyone does for the pet is in the diary, and does just what the diary says.
- On every screen, no name or note changes how the words around it read, whenever it was saved. In the diary, each person's name visibly stands out from those words.
- Everyone reads the same diary. Guests read all of it, including the family's notes.
- The diary covers every hour since the pet was adopted exactly once, and never runs ahead of the clock.
- What's in the diary is never rewritten, and is only removed along with the pet.
- Looking more often never changes what the pet does.
- Nothing that anyone does now changes an hour that has already begun, or the part of the day that it belongs to. That includes a change to an activity's name, the ticks, the switch or the time zone, however long it is since anyone visited.
- Each activity is allowed in some part of the day, and each part has an activity. So the pet always has something to do.
- No two activities on a pet's list come to share a name, even when two changes arrive at the same moment.
- Renaming an activity changes only its wording. The pet keeps all that it has learned, and picks just as it would have.
- The pet never begins an hour with an activity that isn't allowed in that part of the day.
- It picks by exactly the chances that its habits, its hunger, its ticks and its sleep give, and those are the chances that the chart shows.

## Other rules
- A server has many families. Anyone with an account can adopt a pet, and becomes the organizer of its household.
- "Just beforehand" is what the pet is doing when the praise arrives. If it has moved on to something other than what the person saw, the praise is refused and they're told why. If it has come back to that activity since, the praise counts.
- Praise fades over days, so that a pet can always be taught something new.
- Each person may praise or scold once in an hour, and have three treats waiting. Any act can have a note of up to 140 characters.
- A pet whose hunger is under 20 is full, and refuses a meal. It eats at most one treat an hour, the oldest first. It never falls ill or dies.
- An hour is "encouraged by" everyone whose earlier praise of that activity hadn't yet been forgotten or scolded away, each once, beginning with the one whose praise counts most in that hour. Of two who tie, the first is the one who has had some praise there for longer without a break, in any part of the day. A single praise lasts about ten days.
- No scolding rules an activity out altogether.
- Hours begin on UTC's hours, so at half past in India. The diary's days follow the pet's time zone, which starts as that of the organizer's device. A reader elsewhere also sees their own time.
- Home says the part of the day in which the pet's present hour began, and the chart opens on that part. So in India it's night until 7:30. The window in its room goes by the clock, and shows the moon from 20:00 to 7:00.
- A new activity starts with all four parts ticked. Of those that adoption suggests, only napping and chewing slippers are ticked for the night, and dozing in the sun isn't ticked for the evening either.
- An adoption, an edit or a removal that would leave an activity with no part, or a part with no activity, is refused whole, and the message names each of them.
- In Settings, each tick and the switch are saved as they're pressed. Changing the ticks keeps the activity's praise, which goes on fading. If the pet is doing it, it finishes the hour, and can still be praised or scolded.
- After more than 90 days without a visit, an act or a change to the list, the ticks, the switch or the time zone is refused until the diary has caught up. Opening any of the pet's screens does that.
- Anyone in the household can choose a part on the chart, which changes nothing for anyone else. An activity that isn't allowed then is marked so, comes last, and has no chance.
- A pet from before there were parts of the day has every part ticked and the switch off. Its earlier praise stays a share of its own, which counts once in every part. Until someone praises it or changes those settings, it lives exactly as it would have.
- If the server's clock is set back, the pet stays in its latest hour until the clock passes it. Acts count for that hour meanwhile, and someone who joins then has missed nothing.
- Hours that were saved under a wrong clock stay, however far ahead it was.
- Diaries are kept for ever, unless the organizer deletes the pet.
- A pet has from 1 to 24 activities, with different names. If the pet is doing one when it's removed, it finishes the hour, and can't be praised or scolded for it.
- At adoption, in Add and in Rename, an activity's name loses the spaces at either end, of any kind. It then has to have 1 to 50 characters, and not be the same as another on the list. A rename may give it its own name, in any capitals, and frees the old one. Two that already share a name both keep it until one is renamed, and the list can be edited as usual.
- A new name shows at once in Settings, on the chart and in what Home says that the pet is doing. The diary and the week use it from the next hour, and hours that had begun keep the old one. If the activity is removed before then, Home goes back to the diary's wording.
- Saving a name is refused if the activity has been removed, or no longer has exactly the name that the control opened with. A name that was changed and changed back counts as unchanged. What was typed stays. If it was renamed, the refusal gives its present name, and a button then lets the organizer rename that instead.
- Removing an activity, or deleting a pet, is refused if it no longer has exactly the name that the question gave, and the refusal gives its present name. If the activity has gone, the organizer is told that.
- An invitation lasts 14 days, and works for whoever has its link. A member who opens one doesn't use it up. It doesn't work while the organizer's account is disabled.
- Removing someone withdraws all of that pet's open invitations, and the question before it says how many of them still work. If a working link wasn't among those, nothing happens, and the question is asked again with the new count. A link that's made afterward works for anyone, the removed person included. Nothing is withdrawn when someone leaves by choice, when a role changes between family and guest, or when a removal is refused. If the person had already gone, it's refused, and the organizer is told how many links still work. A change of the person's name doesn't stop it, or they could dodge it that way.
- The organizer can't leave until they've handed the job to someone else, which also withdraws the open invitations. It can't be handed to someone whose account is disabled.
- Nobody takes over from an organizer whose account is disabled or lost.
- When someone leaves, their praise, their treats and their part in the diary stay. The diary shows a member's present name, and the name that a former member had when they left. If an early release didn't save that name, the one that they have when the server next starts is kept in its place.
- Two people's names, or two activities', are the same if they differ only in capitals, in spaces at either end, or in the number or kind of spaces between words. Names that only look alike are different, as with a zero-width character.
- A change of name is refused if someone else has the new one in any household that you're now in, and the message names the pet. Accepting an invitation is refused if someone else in that household has your name, and the link isn't used up. Its page says why, and lets you change your name there.
- The name that a household knows you by never stands in your way, even if you left with it. So people who already share a name keep it until one of them changes it, and may leave and come back with it. Someone who comes back under a new name frees the old one.
- A name or a note is saved with any characters that set the direction of text, but is shown without its overrides, embeddings and isolates. One in Hebrew or Arabic runs right to left within its own place in the line.
- No message that appears at the foot of the window covers the navigation, on a phone or anywhere else.
- A household has up to 40 people, counting invitations. Someone who organizes ten pets can't adopt another, or be handed one.
