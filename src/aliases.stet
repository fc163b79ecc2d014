// Reads the aliases, which let one target go by several names.
import ./names { Name, as_seen }

data Alias { other: Name, name: Name }

pub type Problem = not_a_pair(Text) | blank(Text) | repeated(Name) | on_both_sides(Name)

Problem is Shown {
  fn text(self) -> Text {
    match self {
      :not_a_pair(typed) => "\"{typed}\" has to be OTHER=NAME, with exactly one ="
      :blank(typed) => "\"{typed}\" has a blank name"
      :repeated(other) => "\"{other}\" is the OTHER of two aliases"
      :on_both_sides(name) => "\"{name}\" is both an OTHER and a NAME"
    }
  }
}

pub type Aliases { by_other: Map<Text, Name> }
  // Aliases never form a chain, so one step always reaches a target's name.
  claim every _, name in @by_other { not @by_other.has(name) }

pub fn parse(typed: [Text]) -> Aliases { Aliases.new(typed.map(text => Alias.parse(text))) }

fn Alias.parse(typed: Str) -> Alias {
  (left, some(right)) = typed.cut('=') else fail Problem.not_a_pair(typed)
  if right.has('=') { fail Problem.not_a_pair(typed) }
  other = Name.of(as_seen(left)) else fail Problem.blank(typed)
  name = Name.of(as_seen(right)) else fail Problem.blank(typed)
  Alias { other, name }
}

fn Aliases.new(given: [Alias]) -> Aliases {
  spec has_repeat = any i in 0..given.size {
    any j in 0..i { given[i].other == given[j].other }
  }

  spec has_chain = any first in given {
    any second in given { first.name == second.other }
  }

  claim fails == (has_repeat or has_chain)

  // Each OTHER gets its NAME, and no other target is renamed.
  claim if succeeds {
    every alias in given { result.name_for(alias.other) == alias.name }
  }

  claim if succeeds {
    every logged: Text {
      if result.name_for(logged) is some(name) {
        given.any(alias => alias.other == logged and alias.name == name)
      }
    }
  }

  var by_other = Map<Text, Name>()
  for at, alias in given {
    invariant every earlier in given[..at] { by_other.get(earlier.other) == earlier.name }
    invariant every other, name in by_other {
      any i in 0..at { given[i].other == other and given[i].name == name }
    }

    invariant every i in 0..at {
      every j in 0..i { given[i].other != given[j].other }
    }

    if by_other.has(alias.other) { fail Problem.repeated(alias.other) }
    by_other[alias.other] = alias.name
  }

  for alias in given {
    if by_other.has(alias.name) { fail Problem.on_both_sides(alias.name) }
  }

  Aliases { by_other }
}

// Returns none unless `logged` is an alias's OTHER.
pub fn Aliases.name_for(self, logged: Str) -> Name? { @by_other.get(logged) }

pub proof fn order_is_ignored(given: [Alias], shuffled: [Alias], logged: Text) {
  require is_permutation(given, shuffled)

  claim if Aliases.new(given) returns _ { not (Aliases.new(shuffled) fails _) }
  claim if Aliases.new(given) returns first and Aliases.new(shuffled) returns second {
    first.name_for(logged) == second.name_for(logged)
  }
}
