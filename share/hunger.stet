// How hungry a pet is, and how that sways what it does.
import ./activity { Kind }

pub type Hunger = Int where 0 <= it <= 100

pub table Appetite | label: Str {
  full             | "Full"
  peckish          | "Peckish"
  hungry           | "Hungry"
  ravenous         | "Ravenous"
}

pub table appetite(hunger: Hunger) -> Appetite {
  0..=19  => :full
  20..=49 => :peckish
  50..=79 => :hungry
  else    => :ravenous
}

// A habit's strength is multiplied by this. A fed pet rests and plays, and a hungry one misbehaves.
pub table urge(kind: Kind, level: Appetite) -> Int {
  :rest or :play | :full     => 5
  :rest or :play | :peckish  => 4
  :rest or :play | :hungry   => 3
  :rest or :play | :ravenous => 2
  :mischief      | :full     => 2
  :mischief      | :peckish  => 3
  :mischief      | :hungry   => 4
  :mischief      | :ravenous => 5
  :scrounging    | :full     => 1
  :scrounging    | :peckish  => 2
  :scrounging    | :hungry   => 5
  :scrounging    | :ravenous => 8
}
