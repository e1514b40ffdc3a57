// The rule for the names of services and orders. They're printed in the report, so none may pass
// for another part of it.

pub type Kind = service | order

type Flaw =
  | indented     // It could pass for a line on an order's credit.
  | unprintable  // It's empty, or has a character such as a line break.
  | marked_down  // Its service would look down when it's up.

// This is the whole rule. A name with several flaws is refused for the first.
fn flaw_in(name: Str, kind: Kind) -> Flaw? {
  if begins_with_space(name) { return :indented }
  if name.is_empty() or name.chars.any(char => char.is_unsafe_to_print()) { return :unprintable }
  if kind is :service and name.contains("(down)") { return :marked_down }
  none
}

// Unlike is_space, is_blank also knows the spaces that have no width. Most names are settled
// sooner, by their first byte.
fn begins_with_space(text: Str) -> Bool {
  not text.is_empty() and text[0] is not '!'..='~' and text.first_chars(1).is_blank()
}

// A name as the file gives it, which may still have a flaw. Only an unprintable one is refused as
// it's read, by its place in the file. The others are quoted, by `check` or `look_up`.
pub type RawName = Text
  where flaw_in(it, :order) != :unprintable, "must be one line of printable text"

pub type BadName = indented(Text) | marked_down(Text) | unknown(Kind, Text)

pub BadName is Shown {
  fn text(self) -> Text {
    match self {
      :indented(name) => "the name \"{name}\" can't begin with a space"
      :marked_down(name) => "the service name \"{name}\" can't contain \"(down)\""
      :unknown(kind, name) => "no {kind.name} is named {name}"
    }
  }
}

// Checks the name that a service or an order is given.
pub fn check(name: RawName, kind: Kind) {
  claim succeeds == is_fit(name, kind)

  match flaw_in(name, kind) else return {
    :indented => fail BadName.indented(name)
    :marked_down => fail BadName.marked_down(name)
    :unprintable => panic("a RawName isn't unprintable")
  }
}

// Finds what a name refers to, among those that have been checked. So an indented one is never
// found.
pub fn look_up(positions: Map<Text, Size>, name: RawName, kind: Kind) -> Size {
  if positions.get(name) is some(position) { return position }
  if flaw_in(name, kind) == :indented { fail BadName.indented(name) }
  fail BadName.unknown(kind, name)
}

pub spec fn is_fit(name: RawName, kind: Kind) -> Bool {
  not name.is_blank()
    and not name.chars.any(char => char.is_unsafe_to_print())
    and not name.first_chars(1).is_blank()
    and not (kind is :service and name.contains("(down)"))
}
