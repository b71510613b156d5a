"Rosa met Giovanni" --say "Rosa=ROH-za Giovanni=jo-VAH-nee"
0:01         a passerby               mutters  rohza met jovahnee
0:03  left   the gondolier, brassy    longer   roohza met jovahnee
0:05  right  Marietta, breathless     longer   rohza meeet jovahnee
0:07  left   poor Alvise, tearful     higher   roohza met jo^VAHnee
0:09  right  Zia Bice, reedy          higher   ^^ROHza meeet jovahnee
0:10  left   the coalman, gravelly    trill    roo~hza met jo^VAHnee
0:11  right  the abbess, hooting      trill    ^^ROHza meee~~t jovahnee
0:12  left   the notary, nasal        longer   roo~hza meeeet jo^VAHnee
0:15  right  Nonna Orsola, ancient    longer   ^^ROOOOOHza meee~~t jovahnee
0:16  left   the postman, breathless  higher   ^^^ROO~Hza meeeet jo^VAHnee
0:19  right  Siora Lucrezia, booming  higher   ^^ROOOOOHza ^^^^MEEE~~T jovahnee
0:22  left   Zanetto, reedy           trill    ^^^ROO~Hza meeeet jo^VA~~~Hnee
0:23  right  the diva, brassy         trill    ^^ROOOOOHza ^^^^MEEE~~T jova~~~hnee
0:28  left   Don Piero, hooting       trill    ^^^ROO~Hza meeee~~~~t jo^VA~~~Hnee
0:29  right  the widow Zen, tearful   trill    ^^ROOOOO~~~~Hza ^^^^MEEE~~T jova~~~hnee
0:35  left   Nonno Momolo, ancient    longer   ^^^ROO~Hza meeee~~~~t jo^VAAAAAA~~~Hnee
0:35  right  the fishwife, gravelly   higher   ^^ROOOOO~~~~Hza ^^^^MEEE~~T jo^^^^^VA~~~Hnee
0:42  right  the contessa, nasal      longer   ^^ROOOOOOO~~~~Hza ^^^^MEEE~~T jo^^^^^VA~~~Hnee
0:42  left   the admiral, booming     trill    ^^^ROO~~~~~Hza meeee~~~~t jo^VAAAAAA~~~Hnee
0:49  right  the contessa             cackles  (first to the bridge)
0:53         the baker, very small             rohza met jovahnee

"Ivan saw Hugh kiss Chiara" --say "Ivan=EYE-van Hugh=HYOO Chiara=KYAH-ra"
0:01         a passerby               mutters  eyevan saw hyoo kiss kyahra
0:03  left   Zia Bice, reedy          longer   eyeevan saw hyoo kiss kyahra
0:05  right  the admiral, booming     longer   eyeeevan saw hyoo kiss kyahra
0:08  left   the widow Zen, tearful   higher   ^EYEEvan saw hyoo kiss kyahra
0:10  right  the postman, breathless  trill    eyeeevan saw hyoo kiss kya~hra
0:13  left   Nonna Orsola, ancient    trill    ^EYEEvan saw~~ hyoo kiss kyahra
0:14  right  the notary, nasal        longer   eyeeevan sawwww hyoo kiss kya~hra
0:16  left   the diva, brassy         higher   ^^EYEEvan saw~~ hyoo kiss kyahra
0:18  right  Don Piero, hooting       higher   ^^^EYEEEvan sawwww hyoo kiss kya~hra
0:19  left   Siora Lucrezia, booming  trill    ^^EYEEvan saw~~ hyoo kiss kya~~~hra
0:23  right  the coalman, gravelly    trill    ^^^EYEEEvan sawwww hyoo~~~~ kiss kya~hra
0:27  left   Marietta, breathless     longer   ^^EYEEvan sawwwww~~ hyoo kiss kya~~~hra
0:28  right  Zanetto, reedy           longer   ^^^EYEEEvan sawwww hyoo~~~~ kiss kyaaaaaa~hra
0:34  left   the contessa, nasal      higher   ^^EYEEvan sawwwww~~ hyoo kiss ^^^^KYA~~~Hra
0:35  right  poor Alvise, tearful     higher   ^^^EYEEEvan ^^^^SAWWWW hyoo~~~~ kiss kyaaaaaa~hra
0:41  left   the abbess, hooting      higher   ^^EYEEvan ^^^^^SAWWWWW~~ hyoo kiss ^^^^KYA~~~Hra
0:42  right  Nonno Momolo, ancient    trill    ^^^EYEEE~~~~~van ^^^^SAWWWW hyoo~~~~ kiss kyaaaaaa~hra
0:49  left   the fishwife, gravelly   trill    ^^EYEE~~~~~~van ^^^^^SAWWWWW~~ hyoo kiss ^^^^KYA~~~Hra
0:50  right  the gondolier, brassy    higher   ^^^EYEEE~~~~~van ^^^^SAWWWW ^^^^^^HYOO~~~~ kiss kyaaaaaa~hra
0:56  left   the fishwife             cackles  (first to the bridge)
1:00         the baker, very small             eyevan saw hyoo kiss kyahra

very --say VER-y
0:01         a passerby               mutters  very
0:02  left   Nonno Momolo, ancient    higher   ^VERy
0:03  right  the fishwife, gravelly   higher   ^^VERy
0:04  left   the notary, nasal        longer   ^VEERy
0:05  right  Zia Bice, reedy          longer   ^^VEEERy
0:06  left   poor Alvise, tearful     trill    ^VEERy~
0:07  right  the diva, brassy         trill    ^^VEEE~~Ry
0:08  left   Don Piero, hooting       higher   ^^^VEERy~
0:09  right  Marietta, breathless     longer   ^^VEEE~~Ryyyy
0:12  left   the coalman, gravelly    longer   ^^^VEERyyyyy~
0:13  right  Siora Lucrezia, booming  trill    ^^VEEE~~~Ryyyy
0:16  left   Zanetto, reedy           trill    ^^^VEE~~~~Ryyyyy~
0:17  right  Nonna Orsola, ancient    higher   ^^VEEE~~~R^^^^YYYY
0:20  right  the contessa, nasal      trill    ^^VEEE~~~~~R^^^^YYYY
0:20  left   the gondolier, brassy    higher   ^^^VEE~~~~R^^^^^YYYYY~
0:25  right  the widow Zen, tearful   higher   ^^VEEE~~~~~R^^^^^^YYYY
0:25  left   the postman, breathless  trill    ^^^VEE~~~~~~R^^^^^YYYYY~
0:29  right  the abbess, hooting      longer   ^^VEEEEEE~~~~~R^^^^^^YYYY
0:29  left   the admiral, booming     longer   ^^^VEEEEEEE~~~~~~R^^^^^YYYYY~
0:34  right  the abbess               cackles  (first to the bridge)
0:39         the baker, very small             very

"mayn't"
0:01         a passerby               mutters  maynt
0:02  left   the widow Zen, tearful   longer   mayynt
0:03  right  Zanetto, reedy           higher   ^MAYnt
0:04  left   the abbess, hooting      higher   ^^MAYYnt
0:05  right  the coalman, gravelly    trill    ^MAY~nt
0:06  left   the contessa, nasal      trill    ^^MAYY~~nt
0:07  right  the admiral, booming     trill    ^MAY~n~~~t
0:08  left   Marietta, breathless     longer   ^^MAYY~~nnnt
0:10  right  Nonno Momolo, ancient    longer   ^MAYYYY~n~~~t
0:11  left   Zia Bice, reedy          higher   ^^^MAYY~~nnnt
0:13  right  the gondolier, brassy    higher   ^^^^MAYYYY~n~~~t
0:16  left   the fishwife, gravelly   trill    ^^^MAYY~~nnn~~~~t
0:17  right  poor Alvise, tearful     longer   ^^^^MAYYYY~nnnnn~~~t
0:21  left   Siora Lucrezia, booming  longer   ^^^MAYYYYYY~~nnn~~~~t
0:21  right  Don Piero, hooting       higher   ^^^^^MAYYYY~nnnnn~~~t
0:26  right  the notary, nasal        longer   ^^^^^MAYYYYYYY~nnnnn~~~t
0:26  left   Nonna Orsola, ancient    trill    ^^^MAYYYYYY~~~~~nnn~~~~t
0:32  right  the postman, breathless  trill    ^^^^^MAYYYYYYY~~~~~~nnnnn~~~t
0:32  left   the diva, brassy         higher   ^^^MAYYYYYY~~~~~^^^^^^NNN~~~~T
0:38  left   the diva                 cackles  (first to the bridge)
0:42         the baker, very small             maynt
