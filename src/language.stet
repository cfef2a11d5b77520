// All that the scholar supplies.
import ./dictionary { Dictionary }
import ./grammar { Grammar }
import ./joins { Join }
import ./lattice { Divider, Lattice }
import ./lexicon { Sense }
import ./phrases { Phrases }
import ./plan { Plan }
import ./sites { Sites }
import ./slips { Warning }
import ./source { Mistake }

pub type Language {
  pub readonly dictionary: Dictionary,
  promising_sites: Sites,
  written_sites: Sites,
  pub readonly joins: List<Join>,
  pub readonly has_costs: Bool,
  pub readonly senses: Map<List<u8>, List<Sense>>,  // of each word, if it `has_costs`
  pub readonly grammar: Grammar,
  pub readonly plan: Plan,
  pub readonly phrases: Phrases,
  pub readonly warnings: List<(Part, Warning)>,
}
  claim @promising_sites.changes == @dictionary.changes
    and @written_sites.changes == @dictionary.changes

pub type Part = words | joins | grammar
pub data Rejected { part: Part, mistake: Mistake }

// With `keeps_sequences`, a chart has an entry for every sequence, which makes it larger and
// slower. The words' costs take time to gather, so that's only done with `keeps_costs`.
pub fn read(
  word_list: Str,
  joining_rules: Str,
  grammar_rules: Str,
  keeps_sequences: Bool = false,
  keeps_costs: Bool = false,
) -> Language {
  claim if succeeds {
    lexicon.read(word_list) returns listed
      and joins.read(joining_rules, listed.absent_marks()) returns given
      and result.dictionary.gates.joins == given.joins
  }

  claim if succeeds { result.has_costs == keeps_costs }

  words = lexicon.read(word_list) catch mistake { fail Rejected { part: :words, mistake } }
  joining = joins.read(joining_rules, words.absent_marks()) catch mistake {
    fail Rejected { part: :joins, mistake }
  }

  rules = grammar.read(grammar_rules, words.category_names) catch mistake {
    fail Rejected { part: :grammar, mistake }
  }

  dictionary = Dictionary(words, joining.joins)
  plan = Plan(rules, words.category_names.size, dictionary.category_sets, keeps_sequences)
  var warnings = List<(Part, Warning)>()
  for warning in words.warnings { warnings.push((:words, warning)) }
  for warning in joining.warnings { warnings.push((:joins, warning)) }
  for warning in rules.warnings { warnings.push((:grammar, warning)) }

  Language {
    phrases: Phrases(plan, dictionary.changes),
    promising_sites: Sites.promising(dictionary, joining.joins),
    written_sites: Sites.written(dictionary),
    dictionary,
    joins: joining.joins,
    has_costs: keeps_costs,
    senses: if keeps_costs { words.senses() } else { Map() },
    grammar: rules,
    plan,
    warnings,
  }
}

pub fn Language.divide(self, line: Str, edit divider: Divider, spaces: [Int] = []) -> Lattice {
  require not line.is_empty()

  // A word boundary is proposed only where a supplied rule allows it.
  claim if succeeds {
    result.obeys_rules(@dictionary) and result.line.starts_with(line.bytes)
  }

  claim if succeeds {
    result.has_joins_at(spaces, @dictionary) and result.spaces == spaces
  }

  divider.divide(line, @dictionary, @promising_sites, @written_sites, spaces)
}
