"the baker bought a new hat" --houses 3 -o quick.wav
0:01         a passerby              mutters  the baker bought a new hat
0:03  left   Don Piero, hooting      trill    the baker bought a new ha~t
0:05  right  the contessa, nasal     trill    the ba~~ker bought a new hat
0:06  left   Zanetto, reedy          longer   the baker bought a neww ha~t
0:08  right  the fishwife, gravelly  longer   the ba~~ker bought a new haaat
0:11  left   Nonno Momolo, ancient   higher   the baker bought a neww ^HA~T
0:12  right  the diva, brassy        higher   the ba~~ker bought a new ^HAAAT
0:13  left   Nonno Momolo            cackles  (first to the bridge)
0:18         the baker, very small            the baker bought a new hat

"Dr Bell & Mrs. Zen paid 3.50" --houses 9
0:01         a passerby               mutters  doctor bell and missus zen paid three point five zero
0:04  left   Siora Lucrezia, booming  higher   doctor bell and missus zen paid three ^POINT five zero
0:08  right  poor Alvise, tearful     higher   doctor bell and missus zen ^^PAID three point five zero
0:11  left   the contessa, nasal      longer   dooctor bell and missus zen paid three ^POINT five zero
0:14  right  Nonno Momolo, ancient    longer   doooctor bell and missus zen ^^PAID three point five zero
0:15  left   the fishwife, gravelly   trill    dooctor bell and missus zen paid three ^POI~NT five zero
0:19  right  Zanetto, reedy           trill    doooctor bell and missus ze~~n ^^PAID three point five zero
0:21  left   the diva, brassy         trill    doo~~~ctor bell and missus zen paid three ^POI~NT five zero
0:23  right  Don Piero, hooting       higher   ^^^DOOOCtor bell and missus ze~~n ^^PAID three point five zero
0:26  left   the widow Zen, tearful   higher   doo~~~ctor bell and missus zen paid three ^^^^POI~NT five zero
0:30  right  the postman, breathless  longer   ^^^DOOOCtor bell and missus ze~~n ^^PAID three poiiiint five zero
0:35  left   Nonna Orsola, ancient    longer   doo~~~ctor beeeeell and missus zen paid three ^^^^POI~NT five zero
0:36  right  the admiral, booming     higher   ^^^DOOOCtor bell and missus ^^^^^ZE~~N ^^PAID three poiiiint five zero
0:41  left   Zia Bice, reedy          higher   ^^^^^^DOO~~~Ctor beeeeell and missus zen paid three ^^^^POI~NT five zero
0:41  right  the notary, nasal        trill    ^^^DOOOCtor bell and missus ^^^^^ZE~~N ^^PAID three poiiiint fi~~~~ve zero
0:48  left   the abbess, hooting      trill    ^^^^^^DOO~~~Ctor beeeeell and missus zen pai~~~~~d three ^^^^POI~NT five zero
0:48  right  the coalman, gravelly    longer   ^^^DOOOCtor bell and missus ^^^^^ZE~~N ^^PAIIIIIID three poiiiint fi~~~~ve zero
0:55  left   the abbess               cackles  (first to the bridge)
1:00         the baker, very small             doctor bell and missus zen paid three point five zero
gossip: to finish within a minute, it passes 8 houses and not 9

"did you know that the baker bought a new hat at the market last Tuesday and wore it all the way to the opera with his wife?" --houses 2
0:01         a passerby             mutters  did you know that the baker bought a new hat at the market last tuesday and wore it all the way
0:06  left   the diva, brassy       longer   did you know that the baker bought a new haat at the market last tuesday and wore it all the way
0:11  right  the notary, nasal      longer   did you knowww that the baker bought a new hat at the market last tuesday and wore it all the way
0:13  left   Marietta, breathless   higher   did you know that the baker bought a new haat at the market ^LAST tuesday and wore it all the way
0:17  right  Zanetto, reedy         higher   did you knowww that the baker bought a new ^^HAT at the market last tuesday and wore it all the way
0:18  left   Marietta               cackles  (first to the bridge)
0:25         the baker, very small           did you know that the baker bought a new hat at the market last tuesday and wore it all the way to the opera with his wife?

"didn't? dn't" --say DID-NT --houses 4 --seed -7
0:01         a passerby               mutters  didnt? dnt
0:03  left   Siora Lucrezia, booming  higher   did^NT? dnt
0:04  right  Don Piero, hooting       longer   diidnt? dnt
0:05  left   Marietta, breathless     longer   diiid^NT? dnt
0:06  right  the gondolier, brassy    higher   ^^DIIDnt? dnt
0:08  left   the widow Zen, tearful   higher   ^^^DIIID^NT? dnt
0:09  right  Nonno Momolo, ancient    trill    ^^DIIDn~t? dnt
0:11  left   the contessa, nasal      trill    ^^^DIIID^N~~T? dnt
0:11  right  the coalman, gravelly    higher   ^^DIID^^^^N~T? dnt
0:13  right  the coalman              cackles  (first to the bridge)
0:18         the baker, very small             didnt? dnt
