// Reads the aliases, which let one target go by several names.
import ./names { Name, as_seen }

data Alias { other: Name, name: Name }

pub type Problem = not_a_pair(Text) | blank(Text) | repeated(Name) | on_both_sides(Name)

Problem is Shown {
  fn text(self) -> Text {
    match self {
      :not_a_pair(typed) => "\"{typed}\" has to be OTHER=NAME, with exactly one ="
      :blank(typed) => "\"{typed}\" has a blank name"
      :repeated(other) => "\"{other}\" is the OTHER of two aliases"
      :on_both_sides(name) => "\"{name}\" is both an OTHER and a NAME"
    }
  }
}

pub type Aliases { by_other: Map<Text, Name> }

pub fn parse(typed: [Text]) -> Aliases { Aliases.new(typed.map(text => Alias.parse(text))) }

fn Alias.parse(typed: Str) -> Alias {
  (left, some(right)) = typed.cut('=') else fail Problem.not_a_pair(typed)
  if right.has('=') { fail Problem.not_a_pair(typed) }
  other = Name.of(as_seen(left)) else fail Problem.blank(typed)
  name = Name.of(as_seen(right)) else fail Problem.blank(typed)
  Alias { other, name }
}

fn Aliases.new(given: [Alias]) -> Aliases {
  var by_other = Map<Text, Name>()
  for alias in given {
    if by_other.has(alias.other) { fail Problem.repeated(alias.other) }
    by_other[alias.other] = alias.name
  }

  for alias in given {
    if by_other.has(alias.name) { fail Problem.on_both_sides(alias.name) }
  }

  Aliases { by_other }
}

// Returns none unless `logged` is an alias's OTHER.
pub fn Aliases.name_for(self, logged: Str) -> Name? { @by_other.get(logged) }
