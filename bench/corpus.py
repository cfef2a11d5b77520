"""Writes a scholar's corpus to time the program on: `python3 bench/corpus.py FOLDER [SEED]`.

The language is like Sanskrit, with 200,000 forms, 300 joining rules and 50 grammar rules. The text
is drawn from it, and has 20,000 verses, 200 paragraphs and one chapter.
"""
import random
import sys
from pathlib import Path

VOWELS = "a a a a ā ā i i ī u ū e o ṛ".split()
VOICELESS = "k c ṭ t p ś ṣ s".split()
VOICED = "g j ḍ d b n m y r l v h".split()
CONSONANTS = VOICELESS + VOICED
ONSETS = CONSONANTS + "t r v n m y k p s d".split() * 2  # some consonants are commoner than others
INITIAL_VOWELS = "a ā i ī u ū e o ṛ".split()

# Each kind of stem has its share of the forms, and five or ten endings with their categories.
PARADIGMS = [
    (35, "aḥ:Nom am:Acc,Nom ena:Ins āya:Dat āt:Abl asya:Gen e:Loc,Nom,Acc a:Stem,Voc āḥ:Nom ān:Acc"),
    (20, "ā:Nom,Stem ām:Acc ayā:Ins āyai:Dat āyāḥ:Gen,Abl āyām:Loc e:Voc,Nom,Acc āḥ:Nom,Acc āsu:Loc ānām:Gen"),
    (15, "iḥ:Nom im:Acc inā:Ins aye:Dat eḥ:Gen,Abl au:Loc i:Stem ī:Nom,Acc īn:Acc īnām:Gen"),
    (10, "aḥ:AdjNom am:AdjAcc,Adverb ena:AdjIns asya:AdjGen a:Stem"),
    (20, "ati:Verb anti:Verb āmi:Verb atu:Verb itvā:Gerund"),
]
PARTICLES = "ca:And vā:And na:Adverb api:Particle eva:Particle iva:Particle iti:Quote tu:Particle"

GRAMMAR = """\
Text -> Sentence | Text Sentence
Sentence -> Clause | Voc Clause | Clause Quote Clause
Clause -> Verb | Argument Clause | Adverb Clause | Absolute Clause
Absolute -> Gerund | Object Gerund
Argument -> Subject | Object | Means | Goal | Source | Place
Subject -> Nom | Compound Nom | AdjNom Subject | Owner Subject | Subject Subject And | Subject Particle
Object -> Acc | Compound Acc | AdjAcc Object | Owner Object | Object Object And
Means -> Ins | Compound Ins | AdjIns Means | Owner Means
Goal -> Dat | Compound Dat | Owner Goal
Source -> Abl | Compound Abl | Owner Source
Place -> Loc | Compound Loc | Owner Place | Place Particle
Owner -> Gen | Compound Gen | AdjGen Owner | Owner Owner | Owner Particle
Compound -> Stem | Compound Compound
Verb -> Compound Verb
"""


def joining_rules():
    """Returns 300 rules, each as (ending, beginning, what's written)."""
    rules = []
    simple = {"a": "aā", "i": "iī", "u": "uū"}
    for left in "aā":
        for rights, written in [("aā", "ā"), ("iī", "e"), ("uū", "o"), ("ṛ", "ar"), ("e", "ai"), ("o", "au")]:
            rules += [(left, right, written) for right in rights]
    for short, glide in [("i", "y"), ("u", "v")]:
        for left in simple[short].replace("ū", ""):
            for right in INITIAL_VOWELS:
                rules.append((left, right, simple[short][1] if right in simple[short] else glide + right))
    rules += [("e", right, "e'" if right == "a" else "a" + right) for right in INITIAL_VOWELS]
    rules += [("aḥ", right, "o'" if right == "a" else "a" + right) for right in INITIAL_VOWELS]
    rules += [("aḥ", right, "o" + right) for right in VOICED]
    rules += [("āḥ", right, "ā" + right) for right in VOICED + INITIAL_VOWELS]
    rules += [(left + "ḥ", right, left + "r" + right) for left in "ie" for right in VOICED + INITIAL_VOWELS]
    rules += [("ḥ", right, {"c": "ś", "ṭ": "ṣ", "t": "s"}.get(right, "ḥ") + right) for right in VOICELESS]
    rules += [("m", right, "ṃ" + right) for right in CONSONANTS]
    rules += [("m", right, "m" + right) for right in INITIAL_VOWELS]
    rules += [("t", right, "d" + right) for right in VOICED + INITIAL_VOWELS if right not in "nmjl"]
    rules += [("t", right, written + right) for right, written in zip("nmjlc", "nnjlc")]
    rules += [("t", right, "t" + right) for right in "ktps"]
    rules += [("n", right, "n" + right) for right in "kpsgdbnmyrvhaāiu"]
    rules += [("n", right, written + right) for right, written in [("c", "ṃś"), ("t", "ṃs"), ("j", "ñ")]]
    rules += [(left, right, left + right) for left in "aāie" for right in CONSONANTS]
    rules += [(left, right, left + right) for left in "uī" for right in CONSONANTS]
    return rules[:300]


def make_words(rng):
    """Returns the categories of each form."""
    words = {form: [category] for form, category in (p.split(":") for p in PARTICLES.split())}
    stems = set()
    while len(words) < 200_000:
        # The ending has the vowel of the stem's last syllable.
        stem = "".join(rng.choice(ONSETS) + rng.choice(VOWELS) for _ in range(rng.randint(0, 2)))
        if stem and rng.random() < 0.3:
            stem = stem[1:]
        stem += rng.choice(ONSETS)
        [(_, endings)] = rng.choices(PARADIGMS, [share for share, _ in PARADIGMS])
        if stem in stems:
            continue
        stems.add(stem)
        for ending, categories in (each.split(":") for each in endings.split()):
            if len(words) < 200_000:
                words.setdefault(stem + ending, []).extend(categories.split(","))
    return words


class Author:
    """Writes lines that have at least one reading."""

    def __init__(self, rng, words, rules):
        self.rng = rng
        self.forms = {}
        for form, categories in words.items():
            for category in categories:
                self.forms.setdefault(category, []).append(form)
        self.written = {(ending, beginning): written for ending, beginning, written in rules}

    def phrase(self, case):
        rng = self.rng
        categories = []
        while rng.random() < 0.3:
            categories += ["Stem"] * rng.choice([0, 0, 1]) + ["Gen"]
        if case in ("Nom", "Acc", "Ins") and rng.random() < 0.2:
            categories.append("Adj" + case)
        return categories + ["Stem"] * rng.choice([0, 1, 2, 2, 3, 3, 4]) + [case]

    def sentence(self):
        rng = self.rng
        categories = []
        for case in rng.sample(["Nom", "Nom", "Acc", "Acc", "Ins", "Dat", "Abl", "Loc"], rng.randint(2, 4)):
            categories += self.phrase(case)
            if rng.random() < 0.1:
                categories.append(rng.choice(["Adverb", "Gerund"]))
        return categories + ["Verb"]

    def join(self, text, form):
        """Returns the end of the text with the form after it, or none if no rule lets them meet."""
        for size in (2, 1):
            if (text[-size:], form[0]) in self.written:
                return text[:-size] + self.written[text[-size:], form[0]] + form[1:]

    def line(self, letters):
        """Returns a line of about this many letters."""
        done, text = [], ""
        size = 0
        while size + len(text) < letters - 8:
            longer = text
            for category in self.sentence():
                for _ in range(100):
                    form = self.rng.choice(self.forms[category])
                    joined = self.join(longer, form) if longer else form
                    if joined:
                        break
                longer = joined
                if not longer:
                    break
            if longer and size + len(longer) <= letters + 8:
                done.append(longer[:-2])
                size, text = size + len(longer) - 2, longer[-2:]
            elif letters - size < 20:
                break
        return "".join(done) + text


def write(folder, seed=1):
    rng = random.Random(seed)
    words, rules = make_words(rng), joining_rules()
    author = Author(rng, words, rules)
    lines = [author.line(90) for _ in range(20_000)]
    lines += [author.line(2_000) for _ in range(200)] + [author.line(200_000)]
    files = {
        "words": "".join(f"{form} {' '.join(categories)}\n" for form, categories in words.items()),
        "joins": "".join(f"{ending} + {beginning} -> {written}\n" for ending, beginning, written in rules),
        "grammar": GRAMMAR,
        "text": "".join(f"{line}\n" for line in lines),
    }
    Path(folder).mkdir(parents=True, exist_ok=True)
    for name, content in files.items():
        Path(folder, name).write_text(content, encoding="utf-8")


if __name__ == "__main__":
    write(sys.argv[1], *map(int, sys.argv[2:]))
