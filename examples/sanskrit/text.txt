śvetodhāvati
rāmaḥsītācavanaṃgacchati
sītāgacchati
