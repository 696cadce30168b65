// What someone is to a household, and what that lets them do. The server enforces this, and the
// page reads it to decide which buttons to offer.
pub table Standing | label: Str {
  organizer        | "Organizer"
  family           | "Family"
  guest            | "Guest"
}

// To raise a pet is to feed, praise or scold it.
pub type Right = look | leave_treats | raise | organize

pub table Standing.may(self, right: Right) -> Bool {
  :organizer | _                                => true
  :family    | :look or :leave_treats or :raise => true
  :guest     | :look or :leave_treats           => true
  _          | _                                => false
}
