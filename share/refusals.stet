// The codes of the refusals that the page does more than show.

// The pet is no longer doing what someone saw.
pub const moved_on = "moved_on"

// An activity no longer has the name that someone saw.
pub const renamed_elsewhere = "renamed_elsewhere"

// Removing someone would withdraw a link that the question didn't count.
pub const uncounted_link = "uncounted_link"

// Someone else in the household has a newcomer's name.
pub const name_taken = "name_taken"
