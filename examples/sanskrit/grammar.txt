# A whole line has to be the first rule's category.

Text -> Clause | Text Clause
Clause -> Subject Predicate
Subject -> Nom | Subject Nom And
Object -> Acc | Object Acc And
Predicate -> Verb | Object Verb | Adverb Predicate
