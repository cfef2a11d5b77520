Text -> Sentence | Text Sentence
Sentence -> Clause | Voc Clause | Clause Quote Clause
Clause -> Verb | Argument Clause | Adverb Clause | Absolute Clause
Absolute -> Gerund | Object Gerund
Argument -> Subject | Object | Means | Goal | Source | Place
Subject -> Nom | Compound Nom | AdjNom Subject | Owner Subject | Subject Subject And | Subject Particle
Object -> Acc | Compound Acc | AdjAcc Object | Owner Object | Object Object And
Means -> Ins | Compound Ins | AdjIns Means | Owner Means
Goal -> Dat | Compound Dat | Owner Goal
Source -> Abl | Compound Abl | Owner Source
Place -> Loc | Compound Loc | Owner Place | Place Particle
Owner -> Gen | Compound Gen | AdjGen Owner | Owner Owner | Owner Particle
Compound -> Stem | Compound Compound
Verb -> Compound Verb
