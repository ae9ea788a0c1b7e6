// A connection between an adoptee and one birth relative, as it's saved.

// A form shows the message that follows each `where`.
pub type KnownAs = Text
  where not it.is_blank() and it.char_count() <= 40, "Enter a name of up to 40 characters."

pub type Relationship = Text
  where not it.is_blank() and it.char_count() <= 40,
    "Say how they're related, in up to 40 characters."

// One of the two people. `name` is what the other knows them by, which may be less than the name
// on their account.
pub data Party {
  id: Text,
  name: KnownAs,
  email: Text,
  asked_to_talk_at: Moment? = none,  // It's cleared by the conversation.
  talked_at: Moment? = none,         // When the intermediary last spoke with them.
  left_at: Moment? = none,           // A relative who says no to the invitation has left too.
}

pub data Connection {
  adoptee: Party,
  relative: Party,
  relationship: Relationship,  // What the relative is to the adoptee, such as "Birth mother".
  intermediary_id: Text,
  set_up_at: Moment,
  agreed_at: Moment? = none,  // When the relative agreed to take part.
  closed_at: Moment? = none,
} where adoptee.id != relative.id

pub type Side = adoptee | relative

pub table Side.other(self) -> Side {
  :adoptee  => :relative
  :relative => :adoptee
}

pub fn Connection.party(self, side: Side) -> edit Party {
  if side is :adoptee { @adoptee } else { @relative }
}

// One that was closed before the relative agreed is gone for both people.
pub fn Connection.is_withdrawn(self) -> Bool { @agreed_at is none and @closed_at is not none }

// Whether this person is one of the two, and may answer.
pub fn Connection.is_open_to(self, person_id: Str) -> Bool {
  is_open = @agreed_at is not none and @closed_at is none
  is_open and (@adoptee.is_still(person_id) or @relative.is_still(person_id))
}

fn Party.is_still(self, person_id: Str) -> Bool { @id == person_id and @left_at is none }

// The two people's ids, in an order that doesn't depend on which is the adoptee.
pub fn pair(one_id: Str, other_id: Str) -> (Text, Text) {
  if one_id < other_id { (one_id, other_id) } else { (other_id, one_id) }
}
