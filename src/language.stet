// All that the scholar supplies.
import ./dictionary { Dictionary }
import ./grammar { Grammar }
import ./joins
import ./lattice { Divider, Lattice }
import ./lexicon
import ./neighbors { Neighbors }
import ./sites { Sites }
import ./source { Mistake }

pub type Language {
  pub readonly dictionary: Dictionary,
  promising_sites: Sites,
  written_sites: Sites,
  pub readonly word_category_count: Int,
  pub readonly grammar: Grammar,
  pub readonly neighbors: Neighbors,
}

pub type Part = words | joins | grammar
pub data Rejected { part: Part, mistake: Mistake }

pub fn read(word_list: Str, joining_rules: Str, grammar_rules: Str) -> Language {
  words = lexicon.read(word_list) catch mistake { fail Rejected { part: :words, mistake } }
  changes = joins.read(joining_rules) catch mistake { fail Rejected { part: :joins, mistake } }
  rules = grammar.read(grammar_rules, words.category_names) catch mistake {
    fail Rejected { part: :grammar, mistake }
  }

  neighbors = Neighbors(rules, words.category_names.size)
  dictionary = Dictionary(words, changes)
  Language {
    promising_sites: Sites.promising(dictionary, changes),
    written_sites: Sites.written(dictionary),
    dictionary,
    word_category_count: words.category_names.size,
    grammar: rules,
    neighbors,
  }
}

pub fn Language.divide(self, line: Str, edit divider: Divider) -> Lattice {
  require not line.is_empty()

  divider.divide(line, @dictionary, @promising_sites, @written_sites)
}
