// The joining rules. `a + i -> e` lets a word that ends in `a` stand before one that begins with
// `i`, and has `e` written for the two. `_` is no letters, so `_ + _ -> _` joins any words as they
// are. `<voiced> = g d b` names a class of sounds, and `aḥ + <voiced> -> o<voiced>` is short for a
// rule for each of them. A rule may end with a cost.
import unicode
import ./costs { Cost }
import ./slips { Checker, Warning }
import ./source { Mistake }

// The sounds are those that its classes stand for, if it was written with any.
data Rule {
  ending: Text,
  beginning: Text,
  written: Text,
  cost: Cost = 0,
  left_sound: Text = "",
  right_sound: Text = "",
}

// What a join does to the letters: one word loses its end, the next loses its start, and `written`
// stands in their place. Letters that a rule names and leaves alone are no part of its change.
pub data Change { lost_end: Text, lost_start: Text, written: Text }

// The beginnings that may follow an ending, with their costs.
pub type Context = Map<List<u8>, Cost>

// All the rules that make one change. They're kept together so that a boundary which several of
// them allow is proposed only once. There may be one for each of many pairs of words.
pub type Join {
  pub readonly change: Change,
  pub readonly contexts: Map<List<u8>, Context>,  // by ending
  longest_ending: Int,
  longest_beginning: Int,
}
  claim every ending, context in @contexts {
    ending.size <= @longest_ending
      and every beginning, _ in context { beginning.size <= @longest_beginning }
  }

fn Join.new(take change: Change, take contexts: Map<List<u8>, Context>) -> Join {
  claim result.change == old change and identical(result.contexts, old contexts)

  var longest_ending = 0, longest_beginning = 0
  for ending, context in contexts {
    longest_ending = max(longest_ending, ending.size)
    for beginning, _ in context { longest_beginning = max(longest_beginning, beginning.size) }
  }

  Join { change, contexts, longest_ending, longest_beginning }
}

pub data Joining { joins: List<Join>, warnings: List<Warning> }

// `absent` has the punctuation marks that no listed word has.
pub fn read(text: Str, absent: AsciiSet = ascii_set("")) -> Joining {
  var classes = Classes(), rules = List<Rule>(), checker = Checker(text, absent)
  source.each_line(text, (line_number, fields) => {
    match fields {
      [left, "+", right, "->", written, ..] => {
        cost = rule_cost(fields[5..])
        pattern = Pattern(left, right, written)
        written_out = classes.expand(pattern, cost)
        checker.check_rule(line_number, pattern, written_out.map(rule => rule.written.bytes))
        rules.append(written_out)
      }
      [name, "=", _, ..] => {
        spelled = classes.define(name, fields[2..])
        checker.check_class(line_number, spelled.map(sound => sound.bytes))
      }
      else => fail Problem { message: expected_forms }
    } catch problem {
      fail Mistake { line_number, message: problem.message }
    }
  })

  Joining { joins: group_by_change(rules), warnings: checker.warnings }
}

const expected_forms = "expected `ENDING + BEGINNING -> RESULT` or `<CLASS> = SOUNDS`"

// Reads the fields after a rule's result.
fn rule_cost(fields: [Str]) -> Cost {
  first = fields.first() else return 0
  if fields.size == 1 and costs.cost_in(first) is some(cost) { return cost }
  if first.starts_with("[") { fail Problem { message: costs.cost_problem(first) } }
  fail Problem { message: expected_forms }
}

// Whether one of the join's rules lets these two words meet.
pub spec fn Join.allows(self, first: [u8], second: [u8]) -> Bool {
  any ending, context in @contexts {
    first.ends_with(ending) and any beginning, _ in context { second.starts_with(beginning) }
  }
}

// Whether one of the join's rules lets these two words meet at this cost.
spec fn Join.offers(self, cost: Int, first: [u8], second: [u8]) -> Bool {
  any ending, context in @contexts {
    first.ends_with(ending)
      and any beginning, own in context { second.starts_with(beginning) and own == cost }
  }
}

// Whether no beginning of `form` that has fewer than `size` bytes is cheaper than `least`.
spec fn is_least(least: Cost?, context: Context, form: [u8], size: Int) -> Bool {
  every beginning, cost in context {
    if beginning.size < size and form.starts_with(beginning) {
      least is some(found) and found <= cost
    }
  }
}

// Returns the least cost of the join's rules that fit these two words, or none if none does.
pub fn Join.cost_between(self, first: [u8], second: [u8]) -> Cost? {
  claim (result is not none) == @allows(first, second)
  claim every cost: Int {
    if @offers(cost, first, second) { result is some(found) and found <= cost }
  }

  claim if result is some(found) { @offers(found, first, second) }

  var least: Cost? = none
  for size in 0..min(first.size, @longest_ending) + 1 {
    invariant every ending, known in @contexts {
      ending.size >= size
        or not first.ends_with(ending)
        or is_least(least, known, second, second.size + 1)
    }

    context = @contexts.get(first[first.size - size..]) else continue
    spec before = least
    for end in 0..min(second.size, @longest_beginning) + 1 {
      invariant is_least(least, context, second, end)
      invariant if before is some(had) { least is some(found) and found <= had }

      cost = context.get(second[..end]) else continue
      least = min(least else cost, cost)
    }
  }

  least
}

pub fn Change.is_plain(self) -> Bool {
  self == Change { lost_end: "", lost_start: "", written: "" }
}

// Whether a join that writes the line's letters from `start` on accounts for the space that stands
// before byte `space`.
pub fn Change.accounts_for(self, space: Int, start: Int) -> Bool {
  fuses_words = @written.is_empty() and not @lost_start.is_empty()
  not fuses_words and start <= space <= start + @written.size
}

// Spells the change like a rule, as in `a+i>e`.
pub fn Change.spelling(self) -> Text {
  "{or_blank(@lost_end)}+{or_blank(@lost_start)}>{or_blank(@written)}"
}

fn or_blank(letters: Str) -> Str {
  if letters.is_empty() { "_" } else { letters }
}

// Whether this change turns the rule's ending and beginning into what the rule writes.
spec fn Rule.makes(self, change: Change) -> Bool {
  @ending.ends_with(change.lost_end)
    and @beginning.starts_with(change.lost_start)
    and @written.bytes
      == @ending.bytes[..@ending.size - change.lost_end.size]
        + change.written.bytes
        + @beginning.bytes[change.lost_start.size..]
}

spec fn is_given(change: Change, ending: [u8], beginning: [u8], rules: [Rule]) -> Bool {
  any rule in rules {
    rule.ending.bytes == ending and rule.beginning.bytes == beginning and rule.makes(change)
  }
}

// Leaves out the letters that the rule keeps. Those that it repeats through a class are the word's
// on that side. Any other that could be either word's, as in `a + a -> a`, is the first word's.
fn Rule.change(self) -> Change {
  claim @makes(result)

  // A join takes no letter of a sound that its rule repeats unchanged through a class.
  claim if @beginning.ends_with(@right_sound) and @written.ends_with(@right_sound) {
    result.lost_start.size + @right_sound.size <= @beginning.size
  }

  claim if @ending.starts_with(@left_sound)
      and @written.starts_with(@left_sound)
      and @left_sound.size + @right_sound.size <= @written.size {
    @left_sound.size + result.lost_end.size <= @ending.size
  }

  // An accent beside a class may have changed part of its sound.
  last = @right_sound.common_suffix(@beginning).common_suffix(@written).size
  first = @left_sound.common_prefix(@ending).common_prefix(@written[..@written.size - last]).size
  (ending, beginning) = (@ending[first..], @beginning[..@beginning.size - last])
  middle = @written[first..@written.size - last]

  kept_end = ending.common_prefix(middle).size
  kept_start = beginning.common_suffix(middle[kept_end..]).size
  Change {
    lost_end: ending[kept_end..],
    lost_start: beginning[..beginning.size - kept_start],
    written: middle[kept_end..middle.size - kept_start],
  }
}

fn group_by_change(rules: [Rule]) -> List<Join> {
  // Grouping makes up no rule.
  claim every join in result {
    every ending, context in join.contexts {
      every beginning, _ in context { is_given(join.change, ending, beginning, rules) }
    }
  }

  var groups = Map<Change, Map<List<u8>, Context>>()
  for rule in rules {
    invariant every change: Change, ending: List<u8>, beginning: List<u8> {
      if groups.get(change) is some(known)
          and known.get(ending) is some(context)
          and context.has(beginning) {
        is_given(change, ending, beginning, rules)
      }
    }

    edit context =
      groups.get_or_insert(rule.change(), Map()).get_or_insert(rule.ending.bytes, Map())
    edit least = context.get_or_insert(rule.beginning.bytes, rule.cost)
    least = min(least, rule.cost)
  }

  var grouped = List<Join>()
  for (change, contexts) in take groups.into_list() { grouped.push(Join(change, contexts)) }
  grouped
}

// A mistake whose line isn't known yet.
data Problem { message: Text }

// The sounds of each class, by its name with the angle brackets.
type Classes { sounds: Map<Text, List<Text>> }

fn Classes.new() -> Classes { Classes { sounds: Map() } }

// Returns the sounds that are spelled here, without those from other classes.
fn Classes.define(edit self, name: Str, members: [Str]) -> List<Text> {
  if not (name.strip_prefix("<")?.strip_suffix(">") is some(inner) and source.is_name(inner)) {
    fail Problem { message: "expected a class's name in angle brackets, but found `{name}`" }
  }

  if @sounds.has(name) { fail Problem { message: "{name} is already defined" } }

  var sounds = List<Text>(), spelled = List<Text>()
  for member in members {
    if member.starts_with("<") {
      sounds.append(@sounds_of(member))
    } else {
      sound = letters(member)
      sounds.push(sound)
      spelled.push(sound)
    }
  }

  @sounds[name] = sounds
  spelled
}

// A side that has no class has the name "", which stands for one sound of no letters.
fn Classes.sounds_of(self, name: Str) -> List<Text> {
  if name.is_empty() { return [""] }
  @sounds.get(name) else fail Problem { message: "{name} isn't defined above this line" }
}

// A rule as its line has it. The letters are those beside the classes.
pub data Pattern {
  left_class: Text,
  ending: Text,
  beginning: Text,
  right_class: Text,
  written: Text,
}

fn Pattern.new(left: Str, right: Str, result: Str) -> Pattern {
  left_class = if left.starts_with("<") and left.find('>') is some(at) {
    left[..at + 1]
  } else {
    ""
  }

  right_class = if right.ends_with(">") and right.find_last('<') is some(at) {
    right[at..]
  } else {
    ""
  }

  ending = letters(left[left_class.size..])
  beginning = letters(right[..right.size - right_class.size])
  middle = result.strip_prefix(left_class)?.strip_suffix(right_class) else fail Problem {
    message: "the result has to repeat each class, as in `{left_class}…{right_class}`",
  }

  Pattern { left_class, ending, beginning, right_class, written: letters(middle) }
}

// Writes out a rule for each choice of sounds from its classes. A sound and an accent beside it
// may make one letter, so each part is put in NFC again.
fn Classes.expand(self, pattern: Pattern, cost: Cost) -> List<Rule> {
  (firsts, lasts) = (@sounds_of(pattern.left_class), @sounds_of(pattern.right_class))
  firsts.flat_map(first => lasts.map(last => Rule {
    ending: unicode.nfc(first + pattern.ending),
    beginning: unicode.nfc(pattern.beginning + last),
    written: unicode.nfc(first + pattern.written + last),
    cost,
    left_sound: first,
    right_sound: last,
  }))
}

fn letters(field: Str) -> Text {
  if field == "_" { return "" }
  if field.has('_') {
    fail Problem { message: "`_` stands for no letters, so it has to be alone" }
  }

  if field.has('<') or field.has('>') {
    fail Problem { message: "a class can only begin the ending or end the beginning" }
  }

  field
}
