śvā      Nom
śvetaḥ   Nom [5]
itaḥ     Adverb
dhāvati  Verb
