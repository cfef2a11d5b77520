jṛmaraparasūpavesūkayāhīnādupivasyacihasāyayuṣṛnatvājūcamitīniyīsaśārodāṃpaṭāmasyehugīnutematu
miṭasyakuḍīpapūgitāpaḍayakadayaṃsīsehivoyāmaṃbepānāṃmosodājayapaminakanānāttūlavanti
tahidāpucāyāludāyāṃripīkāḥkimīkitvāsuṣatvaśaḍānpuṭīnāṃṣavusāyāṃmūtovatūditīvavārayitamātuvyarahati
eyūcamitṛsasyamaratasyavībiśisadatīnāmovipāsanonavotecānnṛrūtimīyocakṛkaṭautadaipayenasebujanti
majavādiśāvaseyisūyuvājopiyakenubasyavābāgāsvanopaṃnapāsisādādāṣūṭilṛrāyanisāganti
ūṣatasyadatāmagadivopiḍānūpūvarbavānmācomānāṃporiśivītasacadityṛresāamātatu
rījūrīnāṃṭosugayaijamasyaibasahuramaśanṛdāyaporaṃrayiṭayuyākīṃściheraṣutasyarapapaśecātasyayavījātīhṛṭāyāṃpāsisaṃvuvantiḍārakāyāḥkatakaśipanāremāpuṭāyāyāmīvaṃdakṛjarakūsavilṛnemisatvotojikusahuyarervāpavaṃcānuhyesavyerībyāvaḍeṣūhādyaṣūnadāṣoḍenayāmanatyośisāyītisapāyaomāsānāṃnācāpāgīnānāṃrāsamamuvitadaśāyāyānṛvitvāhāpaṣalāśebadatṛmādasāmāmyṛvūradavajānāṃjapabamukaśapiṭarolāyāstamṛmivavīrāsānacāstātūṭati
