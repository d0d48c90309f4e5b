// Matches up a question's interactions with its response declarations, whether a template or rules
// score it. Each is found by its name, since there may be thousands.
import ./declared
import ./fields { Unusable }
import ./findings { Findings }
import ./interaction { Kind }
import ./xml { Element }

// The names that some elements give, in order, and the position where each first appears.
type Names { all: List<Text?>, first_at: Map<Text, Size> }
  claim every name, at in @first_at { at < @all.size and @all[at] == name }
  claim every each in @all {
    if each is some(name) { @first_at.has(name) }
  }

  // A Map's size is limited, so this bounds the number of parts, whose total then can't overflow.
  claim @first_at.size == @all.size or any at in 0..@all.size { not is_first(@all, @first_at, at) }

spec fn is_first(all: [Text?], first_at: Map<Text, Size>, at: Int) -> Bool {
  0 <= at < all.size and all[at] is some(name) and first_at.get(name) == at
}

fn Names.new(take all: List<Text?>) -> Names {
  claim result.all == all

  var first_at = Map<Text, Size>()
  for at, each in all {
    invariant every name, seen in first_at { seen < at and all[seen] == name }
    invariant first_at.size == at or any seen in 0..at { not is_first(all, first_at, seen) }

    if each is some(name) { _ = first_at.get_or_insert(name, at) }
  }

  Names { all, first_at }
}

fn Names.is_repeat(self, name: Str, at: Int) -> Bool { @first_at.get(name) != at }

pub type Pairing {
  pub readonly interactions: List<(Kind, read Element)>,
  pub readonly declarations: List<read Element>,
  used_names: Names,
  declared_names: Names,
  pub readonly has_all_names: Bool,
}
  claim @used_names.all.size == @interactions.size
  claim every at, name in @used_names.all {
    name == declared.word(@interactions[at].1, "responseIdentifier")
  }
  claim @declared_names.all.size == @declarations.size
  claim every at, name in @declared_names.all {
    name == declared.word(@declarations[at], "identifier")
  }
  claim if @has_all_names {
    every name in @declared_names.all { name is not none }
  }

pub spec fn Pairing.is_read_from(self, root: Element) -> Bool {
  interaction.are_interactions(@interactions, root)
    and @declarations == declared.children(root, "responseDeclaration")
}

pub fn Pairing.new(root: Element) -> Pairing {
  claim result.is_read_from(root)

  interactions = interaction.inside(root)
  declarations = fields.borrowed_children(root, "responseDeclaration")
  used_names =
    Names.new(interactions.map(((_, asking)) => fields.word_if_there(asking, "responseIdentifier")))
  declared_names = Names.new(declarations.map(each => fields.word_if_there(each, "identifier")))
  has_all_names = not used_names.all.has(none) and not declared_names.all.has(none)
  Pairing { interactions, declarations, used_names, declared_names, has_all_names }
}

// What a response needs under its name.
pub type Partner = declaration | interaction | rule

// An element whose name is missing has been reported by `structure`, and might be the partner of
// any response. So while there is one, no response is said to lack a partner, and there's no key.
pub fn Pairing.report_lack(self, partner: Partner, name: Str, line: Int, edit found: Findings) {
  if not @has_all_names { return }

  match partner {
    :declaration => found.error(line, "the response {name} isn't declared")
    :interaction => found.unsupported(line, "the response {name}, which no interaction uses,")
    :rule => found.warning(line, "no rule scores the response {name}")
  }
}

// Fails if a name is missing. Call it after reading the parts, so that it hides no mistake in them.
pub fn Pairing.check_all_named(self) {
  if not @has_all_names { fail Unusable {} }
}

// Returns the response of the interaction at this position, if it names one that's its own.
pub fn Pairing.response_at(self, at: Size, edit found: Findings) -> Text? {
  proved require at < @interactions.size
  claim found.keeps(old found)
  claim if result is some(name) {
    @has_own_response(at) and declared.word(@interactions[at].1, "responseIdentifier") == name
  }

  name = try @used_names.all[at]
  if not @used_names.is_repeat(name, at) { return name }
  found.error(@interactions[at].1.line, "another interaction already uses the response {name}")
  none
}

// Returns the response's first declaration, or else reports the line that uses it.
pub fn Pairing.declaration_of(
  self,
  name: Str,
  used_at: Int,
  edit found: Findings,
) -> read Element? {
  from self
  claim found.keeps(old found)
  claim if result is some(declaration) {
    @declarations.has(declaration) and declared.word(declaration, "identifier") == name
  }

  if @declared_names.first_at.get(name) is some(at) { return @declarations[at] }
  @report_lack(:declaration, name, used_at, edit found)
  none
}

pub fn Pairing.responses(self) -> Set<Text> { Set.of(@declared_names.first_at.keys()) }

// Checks the declarations beside a template. Every spare one is unused, even if it's a repeat, and
// the check fails as soon as the response that's used is declared again.
pub fn Pairing.check_only_response(self, edit found: Findings) {
  claim found.keeps(old found)
  claim if succeeds and @has_all_names and @interactions.size == 1 and not found.has(:unchecked) {
    @declarations.size <= 1
  }

  for at, declaration in @declarations {
    invariant if @has_all_names and not found.has(:unchecked) {
      every seen in 0..at {
        @declared_names.all[seen] is some(own)
          and @used_names.first_at.has(own)
          and not @declared_names.is_repeat(own, seen)
      }
    }

    name = @declared_names.all[at] else continue
    if not @used_names.first_at.has(name) {
      @report_lack(:interaction, name, declaration.line, edit found)
    } else if @declared_names.is_repeat(name, at) {
      report_declared_twice(name, declaration.line, edit found)
      fail Unusable {}
    }
  }
}

// Reports each declaration that repeats an earlier one's name, and returns false if any does.
pub fn Pairing.check_declared_once(self, edit found: Findings) -> Bool {
  claim found.keeps(old found)
  claim if result and @has_all_names {
    @declarations.all_distinct(each => declared.word(each, "identifier"))
  }

  var has_repeat = false
  for at, declaration in @declarations {
    if @declared_names.all[at] is some(name) and @declared_names.is_repeat(name, at) {
      report_declared_twice(name, declaration.line, edit found)
      has_repeat = true
    }
  }

  not has_repeat
}

// Reports each response that's unused or has a reserved name. Returns false if a name is reserved.
pub fn Pairing.check_responses(self, edit found: Findings) -> Bool {
  claim found.keeps(old found)
  claim if result and @has_all_names and not found.has(:unchecked) { @has_free_and_used_names() }

  var has_reserved = false
  for name, at in @declared_names.first_at {
    line = @declarations[at].line
    if why_reserved(name) is some(reason) {
      found.error(line, "{name} {reason}, so it can't also name a response")
      has_reserved = true
    }

    if not @used_names.first_at.has(name) { @report_lack(:interaction, name, line, edit found) }
  }

  not has_reserved
}

fn why_reserved(name: Str) -> Text? {
  match name {
    "SCORE" | "MAXSCORE" => "names an outcome"
    "duration" | "numAttempts" | "completionStatus" => "is a built-in variable"
    else => none
  }
}

fn report_declared_twice(name: Str, line: Int, edit found: Findings) {
  found.error(line, "the response {name} is declared twice")
}

// Whether the interaction at this position names a response that no earlier one does.
pub spec fn Pairing.has_own_response(self, at: Int) -> Bool {
  is_first(@used_names.all, @used_names.first_at, at)
}

pub spec fn Pairing.has_free_and_used_names(self) -> Bool {
  every name, _ in @declared_names.first_at {
    declared.is_free_name(name) and @used_names.first_at.has(name)
  }
}

pub spec fn Pairing.declares(self, name: Str) -> Bool {
  any each in @declarations { declared.word(each, "identifier") == name }
}

pub proof fn is_one_to_one(paired: Pairing, root: Element) {
  require paired.is_read_from(root) and paired.has_all_names and paired.has_free_and_used_names()
  require every at in 0..paired.interactions.size { paired.has_own_response(at) }

  claim declared.interactions(root).all_distinct(each => declared.word(each, "responseIdentifier"))
  claim every each in declared.children(root, "responseDeclaration") {
    declared.word(each, "identifier") is some(name)
      and declared.is_free_name(name)
      and declared.is_asked_for(name, declared.interactions(root))
  }
}
