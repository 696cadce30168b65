# Notes

## Open questions
The brief leaves these open. Each says what the app does for now.

- **How long ago is "just beforehand"?** The pet does one thing each hour, and praise counts for the thing that it's doing when the praise arrives. If it has moved on to something other than what the person saw, the praise is refused and they're told why.
- **May guests read the diary?** Yes, since "everyone reads the same diary". That includes the family's notes in it.
- **Is there one family to a server?** No. Anyone with an account can adopt a pet, and becomes the organizer of its household.
- **Do habits last for ever?** No. Praise fades over days, so that a pet can always be taught something new.

## Rules that must always hold

### Who may see and do what
| | Organizer | Family | Guest | Anyone else |
|-|-|-|-|-|
| See the pet, its diary, its habits and its household | yes | yes | yes | no |
| Leave a treat | yes | yes | yes | no |
| Feed, praise and scold | yes | yes | no | no |
| Name the pet, and list what it can do | yes | no | no | no |
| Invite people, change their roles and remove them | yes | no | no | no |
| Delete the pet | yes | no | no | no |

- A pet always has exactly one organizer.
- Nobody joins a household without an invitation, and an invitation lets in one person, once.
- Nobody does anything in another person's name.
- The site's staff and admins look after accounts. To a household they count as anyone else.

### The pet
- Praise strengthens only what the pet was doing just beforehand.
- Everyone reads the same diary.
- The diary covers every hour since the pet was adopted exactly once, and never runs ahead of the clock.
- What's in the diary is never rewritten, and is only removed along with the pet.
- Looking more often never changes what the pet does.
- Nothing that anyone does now changes an hour that has already begun.
