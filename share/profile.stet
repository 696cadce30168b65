// What a pet is called, and how it's drawn. None of this affects what it does.
pub table Species | label: Str {
  cat             | "Cat"
  dog             | "Dog"
  rabbit          | "Rabbit"
  dragon          | "Dragon"
}

pub table Coat | label: Str {
  ginger       | "Ginger"
  cocoa        | "Cocoa"
  cream        | "Cream"
  slate        | "Slate"
  mint         | "Mint"
  lilac        | "Lilac"
}

pub type PetName = Text
  where not it.is_blank() and it.char_count() <= 30, "Enter a name of up to 30 characters."

pub data Profile { name: PetName, species: Species = :cat, coat: Coat = :ginger }

// A phone's keyboard often leaves a space after a name.
pub fn Profile.trimmed(self) -> Profile { Profile { ..self, name: @name.trim() } }
