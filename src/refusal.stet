// Why a command wasn't carried out. A refused command changes nothing.
pub type Refusal = bad_name | name_taken(Text) | room_full | not_joined | already_joined

pub fn Refusal.explanation(self) -> Text {
  match self {
    :bad_name => "a name has 1 to 32 letters, digits and hyphens, and can't be host"
    :name_taken(name) => "{name} is already here"
    :room_full => "the room is full"
    :not_joined => "join first, with: join NAME"
    :already_joined => "you're already in"
  }
}
