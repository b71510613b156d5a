"Mr. Rossi owes 27 ducats"
0:01         a passerby               mutters  mister rossi owes twenty seven ducats
0:04  left   Nonno Momolo, ancient    trill    mister ro~ssi owes twenty seven ducats
0:07  right  Marietta, breathless     trill    mister rossi owes twenty se~~ven ducats
0:10  left   Zanetto, reedy           higher   mister ^RO~Ssi owes twenty seven ducats
0:13  right  Siora Lucrezia, booming  higher   mister rossi owes twenty ^^SE~~ven ducats
0:15  left   the notary, nasal        longer   miister ^RO~Ssi owes twenty seven ducats
0:17  right  the widow Zen, tearful   longer   mister rossi oweees twenty ^^SE~~ven ducats
0:19  left   the gondolier, brassy    higher   miister ^^^RO~Ssi owes twenty seven ducats
0:21  right  the abbess, hooting      trill    mister rossi oweees twenty ^^SE~~ven du~~~cats
0:25  left   the postman, breathless  trill    miister ^^^RO~Ssi owes twe~~~~nty seven ducats
0:27  right  the fishwife, gravelly   longer   mister rossi oweees tweeeenty ^^SE~~ven du~~~cats
0:32  left   the admiral, booming     longer   miister ^^^RO~Ssi oweeeees twe~~~~nty seven ducats
0:33  right  Nonna Orsola, ancient    trill    mister ro~~~~~ssi oweees tweeeenty ^^SE~~ven du~~~cats
0:40  left   poor Alvise, tearful     higher   ^^^^MIISter ^^^RO~Ssi oweeeees twe~~~~nty seven ducats
0:40  right  Zia Bice, reedy          higher   mister ro~~~~~ssi ^^^^^OWEEES tweeeenty ^^SE~~ven du~~~cats
0:47  left   Don Piero, hooting       higher   ^^^^MIISter ^^^RO~Ssi ^^^^^^OWEEEEES twe~~~~nty seven ducats
0:48  right  the contessa, nasal      longer   mister roooooo~~~~~ssi ^^^^^OWEEES tweeeenty ^^SE~~ven du~~~cats
0:52  left   Don Piero                cackles  (first to the bridge)
0:58         the baker, very small             mister rossi owes twenty seven ducats

"Dr Bell & MRS. Zen paid 3.50"
0:01         a passerby               mutters  doctor bell and missus zen paid three point five zero
0:04  left   Siora Lucrezia, booming  higher   ^DOCtor bell and missus zen paid three point five zero
0:08  right  poor Alvise, tearful     longer   doctor beell and missus zen paid three point five zero
0:11  left   the contessa, nasal      longer   ^DOCtor bell and missus zen paid three poiiint five zero
0:15  right  Nonno Momolo, ancient    higher   doctor beell and missus zen paid three point ^^FIVE zero
0:18  left   the fishwife, gravelly   trill    ^DOCtor bell and missus zen paid three poiiint fi~ve zero
0:21  right  Zanetto, reedy           trill    doctor bee~~ll and missus zen paid three point ^^FIVE zero
0:22  left   the diva, brassy         trill    ^DO~~~Ctor bell and missus zen paid three poiiint fi~ve zero
0:26  right  Don Piero, hooting       higher   doctor ^^^BEE~~LL and missus zen paid three point ^^FIVE zero
0:30  left   the widow Zen, tearful   longer   ^DO~~~Ctor beeeell and missus zen paid three poiiint fi~ve zero
0:30  right  the postman, breathless  longer   dooooctor ^^^BEE~~LL and missus zen paid three point ^^FIVE zero
0:36  right  the admiral, booming     higher   dooooctor ^^^BEE~~LL and missus ^^^^ZEN paid three point ^^FIVE zero
0:36  left   Nonna Orsola, ancient    longer   ^DO~~~Ctor beeeell and missus zen paid threeeeee poiiint fi~ve zero
0:43  right  the notary, nasal        longer   dooooctor ^^^BEE~~LL and missus ^^^^ZEN paiiiiiid three point ^^FIVE zero
0:44  left   Zia Bice, reedy          higher   ^DO~~~Ctor beeeell and missus zen paid threeeeee poiiint ^^^^^FI~VE zero
0:49  right  the notary               cackles  (first to the bridge)
0:54         the baker, very small             doctor bell and missus zen paid three point five zero

"is it her 21st hat?"
0:01         a passerby               mutters  is it her twenty first hat?
0:03  left   Nonno Momolo, ancient    trill    is it her twenty first ha~t?
0:05  right  Zia Bice, reedy          trill    is it her twenty first ha~~t?
0:07  left   the postman, breathless  higher   is it her twenty first ^HA~T?
0:10  right  the fishwife, gravelly   higher   is it her twenty first ^^HA~~T?
0:11  left   the notary, nasal        longer   is it her tweenty first ^HA~T?
0:13  right  Siora Lucrezia, booming  longer   is it her tweeenty first ^^HA~~T?
0:14  left   Don Piero, hooting       higher   is it her tweenty ^^^FIRST ^HA~T?
0:16  right  the widow Zen, tearful   trill    is it her tweeenty fi~~~rst ^^HA~~T?
0:18  left   Zanetto, reedy           trill    is it her tweenty ^^^FIRST ^HA~~~~T?
0:20  right  the diva, brassy         longer   is it her tweeenty fi~~~rst ^^HAAAA~~T?
0:24  left   the coalman, gravelly    longer   is it her tweenty ^^^FIRST ^HAAAAA~~~~T?
0:25  right  Nonna Orsola, ancient    trill    is it her tweee~~~~~nty fi~~~rst ^^HAAAA~~T?
0:31  left   the admiral, booming     higher   is it her ^^^^TWEENty ^^^FIRST ^HAAAAA~~~~T?
0:32  right  Marietta, breathless     higher   is it her tweee~~~~~nty ^^^^^FI~~~RST ^^HAAAA~~T?
0:38  left   poor Alvise, tearful     longer   is it her ^^^^TWEENty ^^^FIIIIIIRST ^HAAAAA~~~~T?
0:38  right  the contessa, nasal      higher   is it her tweee~~~~~nty ^^^^^FI~~~RST ^^^^^^HAAAA~~T?
0:45  left   the gondolier, brassy    trill    is it her ^^^^TWEE~~~~~~Nty ^^^FIIIIIIRST ^HAAAAA~~~~T?
0:45  right  the abbess, hooting      longer   is it her tweee~~~~~nty ^^^^^FIIIIIII~~~RST ^^^^^^HAAAA~~T?
0:52  left   the gondolier            cackles  (first to the bridge)
0:57         the baker, very small             is it her twenty first hat?

"he has 12,000 cats, 007 has 1,2."
0:01         a passerby               mutters  he has twelve thousand cats, zero zero seven has one, two
0:05  left   Nonna Orsola, ancient    longer   he has twelve thousand cats, zero zero seven has oone, two
0:09  right  poor Alvise, tearful     higher   he has twelve thousand ^CATS, zero zero seven has one, two
0:13  left   the diva, brassy         higher   he has twelve thousand cats, zero zero seven has ^^OONE, two
0:17  right  the notary, nasal        longer   he has twelve thousand ^CATS, zero zero seven has one, twooo
0:21  left   Marietta, breathless     longer   he has twelve thousand caaaats, zero zero seven has ^^OONE, two
0:22  right  the coalman, gravelly    trill    he has twelve thousand ^CA~TS, zero zero seven has one, twooo
0:26  left   Siora Lucrezia, booming  trill    he has twelve thou~~sand caaaats, zero zero seven has ^^OONE, two
0:28  right  Zanetto, reedy           higher   he has twelve thousand ^CA~TS, zero zero seven has one, ^^^TWOOO
0:32  left   the widow Zen, tearful   higher   he has twelve thou~~sand ^^^^CAAAATS, zero zero seven has ^^OONE, two
0:33  right  Don Piero, hooting       trill    he has twelve thousand ^CA~TS, zero zero seven has o~~~ne, ^^^TWOOO
0:39  left   the contessa, nasal      trill    he has twelve thou~~sand ^^^^CAAAATS, zero zero seven has ^^OONE, two~~~~
0:39  right  Nonno Momolo, ancient    higher   he has twelve thousand ^^^^^CA~TS, zero zero seven has o~~~ne, ^^^TWOOO
0:44  right  Nonno Momolo             cackles  (first to the bridge)
0:49         the baker, very small             he has twelve thousand cats, zero zero seven has one, two

"the butcher and the candle maker were walking over the wooden bridge on Sunday morning with a basket of yellow peppers and a barrel of salted herring for the pretty daughter of the harbor master"
0:01         a passerby               mutters  the butcher and the candle maker were walking over the wooden bridge on sunday morning with a basket
0:06  left   the fishwife, gravelly   higher   the butcher and the ^CANdle maker were walking over the wooden bridge on sunday morning with a basket
0:12  right  the gondolier, brassy    higher   the butcher and the candle maker were ^^WALking over the wooden bridge on sunday morning with a basket
0:14  left   Siora Lucrezia, booming  trill    the butcher and the ^CANdle maker were walking over the wooden bridge on sunday mo~rning with a basket
0:18  right  Zanetto, reedy           trill    the butcher and the candle maker were ^^WALking over the wooden bridge on sunday mo~~rning with a basket
0:23  left   the contessa, nasal      longer   the butcher and the ^CAANdle maker were walking over the wooden bridge on sunday mo~rning with a basket
0:24  right  Don Piero, hooting       longer   the butcher and the caaandle maker were ^^WALking over the wooden bridge on sunday mo~~rning with a basket
0:31  left   Marietta, breathless     longer   the butcher and the ^CAANdle maker were walking oooover the wooden bridge on sunday mo~rning with a basket
0:31  right  poor Alvise, tearful     longer   the butcher and the caaandle maker were ^^WALking over the woooooden bridge on sunday mo~~rning with a basket
0:39  left   the diva, brassy         higher   the butcher and the ^CAANdle maker were walking oooover the wooden bridge on sunday ^^^MO~Rning with a basket
0:39  right  Nonno Momolo, ancient    trill    the butcher and the caaandle maker were ^^WALking o~~~ver the woooooden bridge on sunday mo~~rning with a basket
0:45  left   the diva                 cackles  (first to the bridge)
0:50         the baker, very small             the butcher and the candle maker were walking over the wooden bridge on sunday morning with a basket of yellow peppers and a barrel of salted herring for the pretty daughter of the harbor master

"Tim hid his tall hat"
0:01         a passerby               mutters  tim hid his tall hat
0:03  left   the admiral, booming     higher   tim hid his tall ^HAT
0:04  right  Zia Bice, reedy          higher   tim hid his tall ^^HAT
0:06  left   the gondolier, brassy    trill    tim hid his ta~ll ^HAT
0:08  right  Marietta, breathless     trill    tim hid his ta~~ll ^^HAT
0:09  left   Don Piero, hooting       longer   tim hid his ta~ll ^HAAT
0:11  right  the widow Zen, tearful   longer   tim hid his ta~~ll ^^HAAAT
0:14  left   the notary, nasal        higher   tim hid his ^^^TA~LL ^HAAT
0:15  right  the fishwife, gravelly   trill    ti~~~m hid his ta~~ll ^^HAAAT
0:16  left   Zanetto, reedy           trill    tim hid his ^^^TA~LL ^HAA~~~~T
0:19  right  Nonna Orsola, ancient    longer   ti~~~m hid his taaaa~~ll ^^HAAAT
0:23  left   the postman, breathless  higher   tim ^^^^HID his ^^^TA~LL ^HAA~~~~T
0:24  right  Siora Lucrezia, booming  trill    ti~~~m hid his taaaa~~ll ^^HAAA~~~~~T
0:29  left   poor Alvise, tearful     trill    ti~~~~~~m ^^^^HID his ^^^TA~LL ^HAA~~~~T
0:30  right  the diva, brassy         longer   ti~~~m hiiiiid his taaaa~~ll ^^HAAA~~~~~T
0:37  left   the coalman, gravelly    longer   ti~~~~~~m ^^^^HIIIIIID his ^^^TA~LL ^HAA~~~~T
0:38  right  the abbess, hooting      higher   ti~~~m hiiiiid his ^^^^^TAAAA~~LL ^^HAAA~~~~~T
0:45  left   Nonno Momolo, ancient    higher   ^^^^^^TI~~~~~~M ^^^^HIIIIIID his ^^^TA~LL ^HAA~~~~T
0:45  right  the contessa, nasal      longer   tiiiiiii~~~m hiiiiid his ^^^^^TAAAA~~LL ^^HAAA~~~~~T
0:52  left   Nonno Momolo             cackles  (first to the bridge)
0:56         the baker, very small             tim hid his tall hat

"&"
0:01         a passerby               mutters  and
0:02  left   Siora Lucrezia, booming  longer   aand
0:03  right  Zanetto, reedy           longer   aaand
0:04  left   the contessa, nasal      higher   ^AAND
0:05  right  the postman, breathless  trill    aaa~nd
0:06  left   the widow Zen, tearful   trill    ^AA~~ND
0:07  right  the gondolier, brassy    higher   ^^AAA~ND
0:08  left   the fishwife, gravelly   higher   ^^^AA~~ND
0:09  right  Don Piero, hooting       longer   ^^AAAA~ND
0:09  left   Zia Bice, reedy          longer   ^^^AAAAA~~ND
0:11  right  Nonno Momolo, ancient    trill    ^^AAAA~~~ND
0:13  left   Marietta, breathless     trill    ^^^AAAAA~~~~ND
0:14  right  the admiral, booming     higher   ^^^^AAAA~~~ND
0:17  right  the notary, nasal        trill    ^^^^AAAA~~~~~ND
0:17  left   the diva, brassy         longer   ^^^AAAAAA~~~~ND
0:20  right  poor Alvise, tearful     higher   ^^^^^AAAA~~~~~ND
0:20  left   the abbess, hooting      higher   ^^^^^AAAAAA~~~~ND
0:24  right  the coalman, gravelly    higher   ^^^^^^AAAA~~~~~ND
0:24  left   Nonna Orsola, ancient    longer   ^^^^^AAAAAAA~~~~ND
0:26  right  the coalman              cackles  (first to the bridge)
0:31         the baker, very small             and
