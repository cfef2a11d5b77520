# The forms of bench/corpus.py's language that are met in text.txt.
acā Nom Stem
acāpā Nom Stem
acāpāḥ Nom Acc
acāḥ Nom Acc
adiśā Nom Stem
adiśāḥ Nom Acc
adā Nom Stem
adādā Nom Stem
aja Stem Voc
aludāyām Loc
ama Stem Voc
amaga Stem Voc
amam Acc Nom
amasya Gen
amaḥ Nom
amātatu Verb
amīvam Acc Nom
anacāḥ Nom Acc
anopam AdjAcc Adverb
apa Stem Voc
api Particle
apucā Nom Stem
apucāyāḥ Gen Abl
apucāḥ Nom Acc
apuṭā Nom Stem
apuṭāyāḥ Gen Abl
apuṭāḥ Nom Acc
apāḥ Nom
arahati Verb
arakāḥ Nom
are Voc Nom Acc
arodām Acc
arā Nom Stem
asana Stem Voc
asanaḥ Nom
asisā Nom Stem
asā Nom Stem
asāna Stem Voc
asānām Gen
asāḥ Nom Acc
atatu Verb
ava Stem Voc
avasa Stem Voc
ayapā Nom Stem
ayāya Stem Voc
ayāyāḥ Nom
ayīti Stem
aśaḍān Acc
aṣutasya Gen
aṣūna Stem Voc
bepānām Gen
bujanti Verb
ca And Stem Voc
caditi Stem
caditī Nom Acc
caḥ Nom
cihasāya Dat
cihasāḥ Nom
ciheḥ Gen Abl
cān Acc
cānuhi Stem
cānuhī Nom Acc
cāt Abl
cāḥ Nom
dakṛja Stem Voc
dasāmāmi Verb
data Stem Voc
datāma Stem Voc
datāḥ Nom
datīna Stem Voc
datṛmā Nom Stem
datṛmāḥ Nom Acc
davajānām Gen
dayam Acc Nom
daśa Stem
daśāyā Nom Stem
daśāyāyāḥ Gen Abl
daśāyāḥ Nom Acc
di Stem
diśā Nom Stem
diśāḥ Nom Acc
dāṣoḍa Stem Voc
dāṣoḍe Loc Nom Acc
dāṣoḍena Ins
dāṣā Nom Stem
eba Stem Voc
ebasa Stem Voc
ejamasya Gen
epa Stem Voc
epaya Stem Voc
epaye Loc Nom Acc
epayena Ins
erībi Stem
erībī Nom Acc
esavi Stem
esavī Nom Acc
eva Particle Stem Voc
eyūca Stem Voc
ga Stem Voc
gadiva Stem Voc
gīnānām Gen
hurama Stem Voc
huyareḥ Gen Abl
hā Nom Stem
hāpaṣa Stem
iba Stem Voc
ihugīn Acc
ima Stem Voc
ipa Stem
ipaya Stem Voc
ipaye Loc Nom Acc
ipayena Ins
ira Stem Voc
irāsa Stem Voc
irāsān Acc
irāsāḥ Nom
isāḥ Nom
iti Quote
itīni Stem
iva Particle Stem Voc
ivam Acc Nom
iyi Stem
japaba Stem Voc
japabam Acc Nom
jayapa Stem Voc
jopi Stem
jopiya Stem Voc
jṛma Stem
kada Stem Voc
kadayam Acc Nom
kanānāt Abl
kanāḥ Nom
kataka Stem Voc
kenubasya Gen
kimīkitvā Gerund
kusa Stem Voc
kuḍi Stem
kuḍī Nom Acc
kuḍīpa Stem Voc
kāyāḥ Nom Acc
kūsa Stem Voc
kṛka Stem Voc
kṛkaṭa Stem
la Stem
ludāyām Loc
lāyāḥ Nom
lāśeba Stem
lṛra Stem Voc
lṛrāya Dat
lṛrāḥ Nom
maga Stem
majava Stem Voc
majavāḥ Nom
maratasya Gen
mina Stem Voc
misatu Verb
mitṛsasya Gen
miṭasya Gen
mosodā Nom Stem
mosodāḥ Nom Acc
muka Stem Voc
muvita Stem Voc
mā Nom Stem
mācomānām Gen
mānām Gen
mātuvi Stem
mātuvī Nom Acc
mīvam Acc Nom
mīyoca Stem Voc
mūtovatu Verb
na Adverb Stem Voc
nacāḥ Nom Acc
napa Stem Voc
napāsi Stem
nase Voc Nom Acc
navā Nom Stem
naḥ Nom
nisāganti Verb
nona Stem
nuhi Stem
nuhī Nom Acc
nācāpā Nom Stem
nācāpāḥ Nom Acc
nāra Stem Voc
nāre Loc Nom Acc
nāt Abl
nāḥ Nom
nūpūva Stem Voc
nṛdā Nom Stem
nṛdāḥ Nom Acc
nṛrūti Stem
nṛvitvā Gerund
oma Stem Voc
omāsānām Gen
otada Stem Voc
otadaḥ Nom
otade Loc Nom Acc
otoji Stem
ovipā Nom Stem
ośisa Stem Voc
ośisāḥ Nom
para Stem
paḍa Stem Voc
paḍaya Stem Voc
paṣa Stem Voc
paṭa Stem
paṭāmasya Gen
poram AdjAcc Adverb
poriśi Stem
puṭīnām Gen
pāsisa Stem
pāsisam AdjAcc Adverb
pāyaḥ Nom
pāye Loc Nom Acc
pūgitā Nom Stem
ra Stem Voc
rakūsa Stem
rapa Stem Voc
rapapa Stem
rapara Stem Voc
rayita Stem Voc
rayiṭa Stem Voc
raḥ Nom
re Loc Nom Acc
remā Nom Stem
ripīkāḥ Nom
rodām Acc
rolā Nom Stem
rolāyāḥ Gen Abl
rolāḥ Nom Acc
rāsama Stem Voc
rāsamam Acc Nom
rījūrīnām Gen
sa Stem Voc
sadati Stem
sadatī Nom Acc
sadatīn Acc
sadatīnām Gen
sanona Stem
sanā Nom Stem
sapāyaḥ Nom
sapāye Loc Nom Acc
se Loc Nom Acc
sebujanti Verb
suṣatu Verb
sāda Stem
sādādā Nom Stem
sāganti Verb
sāmāmi Verb
sān Acc
sāna Stem Voc
sānacāḥ Nom Acc
sāḥ Nom
sīsehi Stem
sūpa Stem Voc
sūpavā Nom Stem
sūyuvā Nom Stem
sūyuvāḥ Nom Acc
ta Stem Voc
tahida Stem
tamṛmi Stem
tu Particle
tātūṭati Verb
tīhṛṭāyām Loc
tīva Stem Voc
tūlavanti Verb
tṛma Stem Voc
tṛmāḥ Nom
udi Stem
uditi Stem
uditī Nom Acc
uka Stem Voc
unava Stem Voc
upivasya Gen
upiḍā Nom Stem
upiḍāḥ Nom Acc
uram Acc Nom
ute Loc Nom Acc
utematu Verb
uvi Stem
uyā Nom Stem
uḍa Stem
vasa Stem
vaseyi Stem
vavi Stem
vavī Nom Acc
vavīrā Nom Stem
vesūka Stem Voc
vilṛne Loc Nom Acc
vipa Stem Voc
vote Voc Nom Acc
votecān Acc
votecāt Abl
voya Stem Voc
voyāmam Acc Nom
vuvanti Verb
vā And Nom Stem
vābāgāsu Loc
vāpavam AdjAcc Adverb
vāra Stem Voc
vāḥ Nom Acc
vībiśi Stem
vītasa Stem Voc
ya Stem Voc
yaka Stem Voc
yakada Stem Voc
yam Acc Nom
yapā Nom Stem
yavījā Nom Stem
ye Loc Nom Acc
yena Ins
yita Stem Voc
yiṭa Stem Voc
yuyākīn Acc
yuṣṛnatu Verb
yāhīnāt Abl
yāmanati Verb
yāmīvam Acc Nom
yāya Dat Stem Voc
yāyāḥ Nom
yāḥ Nom
yīsa Stem
yīsaśa Stem Voc
yīsaśāḥ Nom
yīti Stem
āda Stem Voc
āganti Verb
āha Stem
ājūcam AdjAcc Adverb
āma Stem Voc
āmam Acc Nom
āmanati Verb
āmasya Gen
āmaḥ Nom
āpaḍa Stem Voc
āpā Nom Stem
āpāḥ Nom Acc
ārakā Nom Stem
ārakāyāḥ Gen Abl
ārakāḥ Nom Acc
āre Voc Nom Acc
ārā Nom Stem
āsana Stem Voc
āsanaḥ Nom
āsisā Nom Stem
āsāna Stem Voc
āvasa Stem Voc
āvaḍe Loc Nom Acc
āyani Stem
āyāmi Verb
āyāya Stem
āśā Nom Stem
ība Stem Voc
ībada Stem
īna Stem Voc
īnase Voc Nom Acc
īnāmaḥ Nom
īpa Stem
īra Stem Voc
īsāḥ Nom
īsūka Stem Voc
īva Stem Voc
īvam Acc Nom
īvavā Nom Stem
īvavāḥ Nom Acc
śa Stem
śanṛda Stem Voc
śanṛdāya Dat
śanṛdāḥ Nom
śapiṭa Stem Voc
śasya AdjGen
śaḥ AdjNom
śecātasya Gen
śena AdjIns
śipa Stem
śipanā Nom Stem
śipanāḥ Nom Acc
śāva Stem
śāvasa Stem Voc
ūditi Stem
ūditī Nom Acc
ūpiya Stem Voc
ūyā Nom Stem
ūḍe Voc Nom Acc
ūḍā Nom Stem
ūṣatasya Gen
ḍa Stem Voc
ḍārakā Nom Stem
ḍārakāyāḥ Gen Abl
ḍārakāḥ Nom Acc
ḍāḥ Nom
ṛbavān Acc
ṛbavāt Abl
ṛra Stem
ṛresāḥ Nom
ṛvūra Stem Voc
ṣa Stem Voc
ṣavusāyām Loc
ṣūhādi Stem
ṣūhādī Nom Acc
ṣūṭi Stem
ṭa Stem Voc
ṭosugayā Ins
