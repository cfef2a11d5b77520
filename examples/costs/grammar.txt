S -> Nom Verb [1] | Nom Adverb Verb
