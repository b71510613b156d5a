"the baker bought a new hat" --houses 9
0:01         a passerby               mutters  the baker bought a new hat
0:03  left   Don Piero, hooting       trill    the baker bought a new ha~t
0:05  right  the contessa, nasal      trill    the ba~~ker bought a new hat
0:08  left   Zanetto, reedy           longer   the baker bought a neww ha~t
0:10  right  the fishwife, gravelly   longer   the ba~~ker bought a new haaat
0:13  left   Nonno Momolo, ancient    higher   the baker bought a neww ^HA~T
0:15  right  the diva, brassy         higher   the ba~~ker bought a new ^^HAAAT
0:17  left   the postman, breathless  longer   the baker bouuuught a neww ^HA~T
0:19  right  the widow Zen, tearful   longer   the ba~~ker bouuuuught a new ^^HAAAT
0:21  left   the notary, nasal        trill    the ba~~~ker bouuuught a neww ^HA~T
0:23  right  Siora Lucrezia, booming  trill    the ba~~ker bouuuuught a new ^^HAAA~~~~T
0:28  left   the coalman, gravelly    higher   the ba~~~ker ^^^BOUUUUGHT a neww ^HA~T
0:29  right  the abbess, hooting      higher   the ba~~ker ^^^BOUUUUUGHT a new ^^HAAA~~~~T
0:34  left   the gondolier, brassy    higher   the ba~~~ker ^^^BOUUUUGHT a ^^^^NEWW ^HA~T
0:35  right  Zia Bice, reedy          higher   the ^^^^BA~~ker ^^^BOUUUUUGHT a new ^^HAAA~~~~T
0:40  left   poor Alvise, tearful     higher   the ^^^^^BA~~~ker ^^^BOUUUUGHT a ^^^^NEWW ^HA~T
0:41  right  Nonna Orsola, ancient    longer   the ^^^^BA~~ker ^^^BOUUUUUGHT a newwwwww ^^HAAA~~~~T
0:47  left   the admiral, booming     longer   the ^^^^^BA~~~ker ^^^BOUUUUGHT a ^^^^NEWW ^HAAAAAAA~T
0:48  right  Marietta, breathless     higher   the ^^^^BA~~ker ^^^BOUUUUUGHT a newwwwww ^^^^^^HAAA~~~~T
0:53  left   the admiral              cackles  (first to the bridge)
0:58         the baker, very small             the baker bought a new hat

"the police came to the hotel" --say "po-LICE ho-TEL" --seed 3 --houses 9
0:01         a passerby               mutters  the police came to the hotel
0:03  left   the coalman, gravelly    longer   the poliice came to the hotel
0:05  right  the diva, brassy         longer   the poliiice came to the hotel
0:08  left   Nonno Momolo, ancient    higher   the poliice came to the ho^TEL
0:10  right  the widow Zen, tearful   trill    the poliiice came to the hote~l
0:13  left   Don Piero, hooting       trill    the polii~~ce came to the ho^TEL
0:13  right  Zia Bice, reedy          higher   the po^^LIIICE came to the hote~l
0:16  left   the notary, nasal        higher   the polii~~ce ^^^CAME to the ho^TEL
0:18  right  Marietta, breathless     longer   the po^^LIIICE came to the hoteeee~l
0:20  left   the gondolier, brassy    longer   the polii~~ce ^^^CAME to the ho^TEEEEEL
0:23  right  Siora Lucrezia, booming  trill    the po^^LIIICE ca~~~me to the hoteeee~l
0:27  left   poor Alvise, tearful     higher   the po^^^^LII~~CE ^^^CAME to the ho^TEEEEEL
0:28  right  the fishwife, gravelly   higher   the po^^LIIICE ca~~~me to the ho^^^^^TEEEE~L
0:33  left   Zanetto, reedy           trill    the po^^^^LII~~CE ^^^CAME to the ho^TEEEEE~~~~L
0:33  right  Nonna Orsola, ancient    trill    the po^^LIII~~~~CE ca~~~me to the ho^^^^^TEEEE~L
0:39  left   the postman, breathless  longer   the po^^^^LII~~CE ^^^CAAAAAAME to the ho^TEEEEE~~~~L
0:39  right  the abbess, hooting      longer   the po^^LIII~~~~CE caaaaaa~~~me to the ho^^^^^TEEEE~L
0:47  left   the admiral, booming     higher   the po^^^^^^LII~~CE ^^^CAAAAAAME to the ho^TEEEEE~~~~L
0:47  right  the contessa, nasal      longer   the po^^LIII~~~~CE caaaaaa~~~me tooooooo the ho^^^^^TEEEE~L
0:53  left   the admiral              cackles  (first to the bridge)
0:58         the baker, very small             the police came to the hotel

"Mr. Rossi is very quiet, isn't he?" --houses 8
0:01         a passerby               mutters  mister rossi is very quiet, isnt he?
0:04  left   the contessa, nasal      longer   mister roossi is very quiet, isnt he?
0:07  right  the postman, breathless  higher   mister rossi is very ^QUIET, isnt he?
0:10  left   Nonna Orsola, ancient    higher   mister ^^ROOSsi is very quiet, isnt he?
0:13  right  the coalman, gravelly    trill    mister ro~ssi is very ^QUIET, isnt he?
0:14  left   the abbess, hooting      trill    mister ^^ROOSsi is very quie~~t, isnt he?
0:16  right  the gondolier, brassy    longer   mister ro~ssi is very ^QUIEEET, isnt he?
0:19  left   Zia Bice, reedy          longer   miiiister ^^ROOSsi is very quie~~t, isnt he?
0:20  right  the admiral, booming     trill    mister ro~ssi is ve~~~ry ^QUIEEET, isnt he?
0:23  left   Marietta, breathless     trill    miiiister ^^ROO~~~~Ssi is very quie~~t, isnt he?
0:25  right  poor Alvise, tearful     higher   mister ^^^RO~Ssi is ve~~~ry ^QUIEEET, isnt he?
0:30  left   the fishwife, gravelly   higher   miiiister ^^ROO~~~~Ssi is very ^^^^QUIE~~T, isnt he?
0:30  right  the notary, nasal        trill    mister ^^^RO~Ssi is ve~~~ry ^QUIEEE~~~~~T, isnt he?
0:36  left   the diva, brassy         longer   miiiister ^^ROO~~~~Ssi is very ^^^^QUIE~~T, iiiiisnt he?
0:37  right  Nonno Momolo, ancient    higher   mister ^^^RO~Ssi is ^^^^^VE~~~ry ^QUIEEE~~~~~T, isnt he?
0:44  right  Don Piero, hooting       longer   mister ^^^RO~Ssi is ^^^^^VE~~~ry ^QUIEEE~~~~~T, iiiiiisnt he?
0:44  left   Siora Lucrezia, booming  higher   miiiister ^^ROO~~~~Ssi is ^^^^^^VEry ^^^^QUIE~~T, iiiiisnt he?
0:50  left   Siora Lucrezia           cackles  (first to the bridge)
0:55         the baker, very small             mister rossi is very quiet, isnt he?
