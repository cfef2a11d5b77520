a + a -> ā
a + ā -> ā
a + i -> e
a + ī -> e
a + u -> o
a + ū -> o
a + ṛ -> ar
a + e -> ai
a + o -> au
ā + a -> ā
ā + ā -> ā
ā + i -> e
ā + ī -> e
ā + u -> o
ā + ū -> o
ā + ṛ -> ar
ā + e -> ai
ā + o -> au
i + a -> ya
i + ā -> yā
i + i -> ī
i + ī -> ī
i + u -> yu
i + ū -> yū
i + e -> ye
i + o -> yo
i + ṛ -> yṛ
ī + a -> ya
ī + ā -> yā
ī + i -> ī
ī + ī -> ī
ī + u -> yu
ī + ū -> yū
ī + e -> ye
ī + o -> yo
ī + ṛ -> yṛ
u + a -> va
u + ā -> vā
u + i -> vi
u + ī -> vī
u + u -> ū
u + ū -> ū
u + e -> ve
u + o -> vo
u + ṛ -> vṛ
e + a -> e'
e + ā -> aā
e + i -> ai
e + ī -> aī
e + u -> au
e + ū -> aū
e + e -> ae
e + o -> ao
e + ṛ -> aṛ
aḥ + a -> o'
aḥ + ā -> aā
aḥ + i -> ai
aḥ + ī -> aī
aḥ + u -> au
aḥ + ū -> aū
aḥ + e -> ae
aḥ + o -> ao
aḥ + ṛ -> aṛ
aḥ + g -> og
aḥ + j -> oj
aḥ + ḍ -> oḍ
aḥ + d -> od
aḥ + b -> ob
aḥ + n -> on
aḥ + m -> om
aḥ + y -> oy
aḥ + r -> or
aḥ + l -> ol
aḥ + v -> ov
aḥ + h -> oh
āḥ + g -> āg
āḥ + j -> āj
āḥ + ḍ -> āḍ
āḥ + d -> ād
āḥ + b -> āb
āḥ + n -> ān
āḥ + m -> ām
āḥ + y -> āy
āḥ + r -> ār
āḥ + l -> āl
āḥ + v -> āv
āḥ + h -> āh
āḥ + a -> āa
āḥ + ā -> āā
āḥ + i -> āi
āḥ + ī -> āī
āḥ + u -> āu
āḥ + ū -> āū
āḥ + e -> āe
āḥ + o -> āo
āḥ + ṛ -> āṛ
iḥ + g -> irg
iḥ + j -> irj
iḥ + ḍ -> irḍ
iḥ + d -> ird
iḥ + b -> irb
iḥ + n -> irn
iḥ + m -> irm
iḥ + y -> iry
iḥ + r -> irr
iḥ + l -> irl
iḥ + v -> irv
iḥ + h -> irh
iḥ + a -> ira
iḥ + ā -> irā
iḥ + i -> iri
iḥ + ī -> irī
iḥ + u -> iru
iḥ + ū -> irū
iḥ + e -> ire
iḥ + o -> iro
iḥ + ṛ -> irṛ
eḥ + g -> erg
eḥ + j -> erj
eḥ + ḍ -> erḍ
eḥ + d -> erd
eḥ + b -> erb
eḥ + n -> ern
eḥ + m -> erm
eḥ + y -> ery
eḥ + r -> err
eḥ + l -> erl
eḥ + v -> erv
eḥ + h -> erh
eḥ + a -> era
eḥ + ā -> erā
eḥ + i -> eri
eḥ + ī -> erī
eḥ + u -> eru
eḥ + ū -> erū
eḥ + e -> ere
eḥ + o -> ero
eḥ + ṛ -> erṛ
ḥ + k -> ḥk
ḥ + c -> śc
ḥ + ṭ -> ṣṭ
ḥ + t -> st
ḥ + p -> ḥp
ḥ + ś -> ḥś
ḥ + ṣ -> ḥṣ
ḥ + s -> ḥs
m + k -> ṃk
m + c -> ṃc
m + ṭ -> ṃṭ
m + t -> ṃt
m + p -> ṃp
m + ś -> ṃś
m + ṣ -> ṃṣ
m + s -> ṃs
m + g -> ṃg
m + j -> ṃj
m + ḍ -> ṃḍ
m + d -> ṃd
m + b -> ṃb
m + n -> ṃn
m + m -> ṃm
m + y -> ṃy
m + r -> ṃr
m + l -> ṃl
m + v -> ṃv
m + h -> ṃh
m + a -> ma
m + ā -> mā
m + i -> mi
m + ī -> mī
m + u -> mu
m + ū -> mū
m + e -> me
m + o -> mo
m + ṛ -> mṛ
t + g -> dg
t + ḍ -> dḍ
t + d -> dd
t + b -> db
t + y -> dy
t + r -> dr
t + v -> dv
t + h -> dh
t + a -> da
t + ā -> dā
t + i -> di
t + ī -> dī
t + u -> du
t + ū -> dū
t + e -> de
t + o -> do
t + ṛ -> dṛ
t + n -> nn
t + m -> nm
t + j -> jj
t + l -> ll
t + c -> cc
t + k -> tk
t + t -> tt
t + p -> tp
t + s -> ts
n + k -> nk
n + p -> np
n + s -> ns
n + g -> ng
n + d -> nd
n + b -> nb
n + n -> nn
n + m -> nm
n + y -> ny
n + r -> nr
n + v -> nv
n + h -> nh
n + a -> na
n + ā -> nā
n + i -> ni
n + u -> nu
n + c -> ṃśc
n + t -> ṃst
n + j -> ñj
a + k -> ak
a + c -> ac
a + ṭ -> aṭ
a + t -> at
a + p -> ap
a + ś -> aś
a + ṣ -> aṣ
a + s -> as
a + g -> ag
a + j -> aj
a + ḍ -> aḍ
a + d -> ad
a + b -> ab
a + n -> an
a + m -> am
a + y -> ay
a + r -> ar
a + l -> al
a + v -> av
a + h -> ah
ā + k -> āk
ā + c -> āc
ā + ṭ -> āṭ
ā + t -> āt
ā + p -> āp
ā + ś -> āś
ā + ṣ -> āṣ
ā + s -> ās
ā + g -> āg
ā + j -> āj
ā + ḍ -> āḍ
ā + d -> ād
ā + b -> āb
ā + n -> ān
ā + m -> ām
ā + y -> āy
ā + r -> ār
ā + l -> āl
ā + v -> āv
ā + h -> āh
i + k -> ik
i + c -> ic
i + ṭ -> iṭ
i + t -> it
i + p -> ip
i + ś -> iś
i + ṣ -> iṣ
i + s -> is
i + g -> ig
i + j -> ij
i + ḍ -> iḍ
i + d -> id
i + b -> ib
i + n -> in
i + m -> im
i + y -> iy
i + r -> ir
i + l -> il
i + v -> iv
i + h -> ih
e + k -> ek
e + c -> ec
e + ṭ -> eṭ
e + t -> et
e + p -> ep
e + ś -> eś
e + ṣ -> eṣ
e + s -> es
e + g -> eg
e + j -> ej
e + ḍ -> eḍ
e + d -> ed
e + b -> eb
e + n -> en
e + m -> em
e + y -> ey
e + r -> er
e + l -> el
e + v -> ev
e + h -> eh
