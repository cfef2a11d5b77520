# ENDING + BEGINNING -> RESULT. Two words can only meet where a rule says so.

<vowel> = a ā i ī u ū e o
<voiced> = g j d b n m y r l v h
<consonant> = <voiced> k c t p ś s

# Where nothing changes
<vowel> + <consonant> -> <vowel><consonant>
m + <vowel> -> m<vowel>
ḥ + p -> ḥp
ḥ + ś -> ḥś
ḥ + s -> ḥs

# Vowels
a + a -> ā
a + ā -> ā
ā + a -> ā
ā + ā -> ā
a + i -> e
ā + i -> e
i + a -> ya
i + ā -> yā

# Final m and ḥ
m + <consonant> -> ṃ<consonant>
aḥ + <voiced> -> o<voiced>
aḥ + a -> o'
aḥ + ā -> aā
aḥ + i -> ai
ḥ + c -> śc
