ā + i -> e [2]
aḥ + d -> od
