// All that the scholar supplies.
import ./grammar { Grammar }
import ./joins { Join }
import ./lattice { Lattice }
import ./lexicon { Lexicon }
import ./neighbors { Neighbors }
import ./source { Mistake }

pub type Language {
  pub readonly lexicon: Lexicon,
  pub readonly joins: List<Join>,
  pub readonly grammar: Grammar,
  pub readonly neighbors: Neighbors,
}

pub type Part = words | joins | grammar
pub data Rejected { part: Part, mistake: Mistake }

pub fn read(word_list: Str, joining_rules: Str, grammar_rules: Str) -> Language {
  words = lexicon.read(word_list) catch mistake { fail Rejected { part: :words, mistake } }
  changes = joins.read(joining_rules) catch mistake { fail Rejected { part: :joins, mistake } }
  rules = grammar.read(grammar_rules, words.category_names) catch mistake {
    fail Rejected { part: :grammar, mistake }
  }

  neighbors = Neighbors(rules, words.category_names.size)
  Language { lexicon: words, joins: changes, grammar: rules, neighbors }
}

pub fn Language.divide(self, line: Str) -> Lattice {
  require not line.is_empty()

  lattice.divide(line, @lexicon, @joins)
}
