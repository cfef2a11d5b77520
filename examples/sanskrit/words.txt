# Each line has a word, as it's said alone, and then its categories.

rāmaḥ     Nom
rāmam     Acc
sītā      Nom
sītām     Acc
śvā       Nom       # dog
aśvaḥ     Nom       # horse
aśvam     Acc
vanam     Nom Acc   # forest
phalam    Nom Acc   # fruit
śvetaḥ    Nom       # the white one

gacchati  Verb      # goes
āgacchati Verb      # comes
dhāvati   Verb      # runs
paśyati   Verb      # sees
icchati   Verb      # wants

itaḥ      Adverb    # from here
atra      Adverb    # here
na        Adverb    # not
ca        And
