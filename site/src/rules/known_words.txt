# Words that the spelling rules would get wrong, in the notation of sounds.stet: capitals are
# stressed, and a tilde marks a syllable that can go either way. They're all still guesses.

# Small words that are seldom stressed.
a an the and or but nor of to as at for than its if

# Small words that bend to the line.
~i ~me ~my ~you ~your ~he ~him ~his ~she ~her ~it ~we ~us ~our ~they ~them ~their ~thou ~thee ~thy
~am ~is ~are ~was ~were ~be ~been ~do ~does ~did ~has ~have ~had ~can ~could ~shall ~should ~will
~would ~may ~might ~must ~in ~on ~by ~with ~from ~through ~up ~down ~out ~off ~till ~since ~like
~this ~that ~these ~those ~who ~whom ~whose ~which ~what ~when ~where ~why ~how ~while ~though ~so
~yet ~not ~no ~all ~some ~each ~there ~here ~then ~now ~once ~too ~just ~such ~more ~o ~oh ~let
~i'm ~i'll ~i've ~i'd ~you're ~you'll ~you've ~we're ~we'll ~we've ~they're ~they'll ~they've
~don't ~won't ~can't ~o'er ~tis IS-n't WAS-n't DOES-n't DID-n't HAS-n't HAVE-n't COULD-n't
WOULD-n't SHOULD-n't ~in-~to ~on-~to ~can-~not u-PON un-TIL un-LESS with-IN with-OUT through-OUT
to-WARD al-THOUGH my-SELF your-SELF him-SELF her-SELF it-SELF our-SELVES them-SELVES

# Stressed at the end.
a-BOUT a-BOVE a-CROSS a-DRIFT a-FAR a-FRAID a-GAIN a-GAINST a-GO a-GREE a-HEAD a-LAS a-LIKE a-LIVE
a-LONE a-LONG a-LOUD a-MID a-MONG a-NEW a-PART a-RISE a-ROSE a-ROUND a-SHAMED a-SHORE a-SIDE
a-SLEEP a-WAIT a-WAKE a-WARE a-WAY a-WHILE a-WOKE ac-CEPT ad-MIRE al-LOW ap-PEAR ap-PROACH ar-RIVE
as-CEND bam-BOO ca-RESS cas-CADE e-NOUGH e-RASE e-SCAPE fare-WELL ful-FILL good-BYE in-DEED in-SIDE
in-STEAD in-VITE ja-PAN la-MENT mon-SOON o-BEY out-SIDE per-HAPS po-LITE pur-SUE se-RENE
sin-CERE sur-PRISE sur-ROUND sur-VIVE to-DAY to-NIGHT be-GIN cre-ATE re-PLY de-NY re-LY
af-ter-NOON ~dis-ap-PEAR ~un-der-STAND ~un-der-NEATH ~o-ver-FLOW ~o-ver-HEAD ~an-y-MORE

# Stressed at the start, though they seem to have a prefix or a silent letter.
BE-ing BEL-ly BER-ry BET-ter BEG-gar BECK-on BEAU-ty COM-fort COM-mon CON-stant DES-ert DIS-tance
DIS-tant EM-ber EMP-ty EN-ter EN-vy EX-ile FOR-est FOR-tune FOR-ward FOR-mer FOR-eign PRES-ent
PRES-ence PRE-cious PRET-ty PROM-ise REA-son READ-y REF-uge REST-less RE-al UN-der UN-cle
EV-ery EVE-ning PEO-ple PO-em PO-et LI-on RU-in SCI-ence BUSI-ness NA-ked SA-cred WICK-ed HUN-dred
CROOK-ed RAG-ged RUG-ged WRETCH-ed CRICK-et MORN-ing NOTH-ing CEIL-ing DAR-ling AN-cient O-cean
ON-ly EAR-ly HO-ly LIL-y UG-ly SIL-ly MAY-be RIV-er NEV-er EV-er HEAV-en HEAV-y SHAD-ow OTH-er
MOTH-er BROTH-er FA-ther BOD-y CIT-y AN-y MAN-y VER-y HER-on MEAD-ow SEV-en SHIV-er COV-er
TRAV-el WITH-er GATH-er WEATH-er FEATH-er LIN-ger FIN-ger AN-swer AL-ways AL-most PRAYER RHYTH-m
TIRED FIRE HOUR AISLE ISLE ACHE REAL-ly DE-mon HIGH-er HIGH-est

# Longer words.
an-OTH-er to-GETH-er to-MOR-row for-EV-er when-EV-er wher-EV-er what-EV-er who-EV-er how-EV-er
be-LOV-ed e-TER-nal ho-RI-zon i-MAG-ine a-BAN-don a-WAK-en al-READ-y im-MOR-tal im-POR-tant
sur-REN-der con-TIN-ue i-DE-a ko-RE-a ko-RE-an ci-CA-da a-ZA-lea mag-NO-lia per-SIM-mon
pa-VIL-ion com-PAN-ion fa-MIL-iar um-BREL-la oc-TO-ber sep-TEM-ber no-VEM-ber chry-SAN-the-~mum
EM-er-~ald FAM-i-~ly MEM-o-~ry MEL-o-~dy PO-et-~ry EN-e-~my DES-ti-~ny DES-o-~late DEL-i-~cate
BEAU-ti-~ful YES-ter-~day EV-ery-~one EV-ery-~thing EV-ery-~where AN-y-~one NO-bod-~y
OR-di-~nar-y SOL-i-~tar-y MEL-an-~chol-y DIF-fer-ent SEV-er-al NIGHT-in-~gale BUT-ter-~fly
SOME-~thing AN-y-~thing
