"Mr. Rossi is very quiet, isn't he?" --say "MIS-ter ROS-si is VE-ry QUIET, I-snt he?"
0:01         a passerby               mutters  mister rossi is very quiet, isnt he?
0:04  left   the contessa, nasal      longer   mister roossi is very quiet, isnt he?
0:07  right  the postman, breathless  higher   mister rossi is very ^QUIET, isnt he?
0:10  left   Nonna Orsola, ancient    higher   mister ^^ROOSsi is very quiet, isnt he?
0:13  right  the coalman, gravelly    trill    mister ro~ssi is very ^QUIET, isnt he?
0:14  left   the abbess, hooting      trill    mister ^^ROOSsi is very quie~~t, isnt he?
0:16  right  the gondolier, brassy    longer   mister ro~ssi is very ^QUIEEET, isnt he?
0:19  left   Zia Bice, reedy          longer   miiiister ^^ROOSsi is very quie~~t, isnt he?
0:20  right  the admiral, booming     trill    mister ro~ssi is ve~~~ry ^QUIEEET, isnt he?
0:23  left   Marietta, breathless     trill    miiiister ^^ROO~~~~Ssi is very quie~~t, isnt he?
0:25  right  poor Alvise, tearful     higher   mister ^^^RO~Ssi is ve~~~ry ^QUIEEET, isnt he?
0:30  left   the fishwife, gravelly   higher   miiiister ^^ROO~~~~Ssi is very ^^^^QUIE~~T, isnt he?
0:30  right  the notary, nasal        trill    mister ^^^RO~Ssi is ve~~~ry ^QUIEEE~~~~~T, isnt he?
0:36  left   the diva, brassy         longer   miiiister ^^ROO~~~~Ssi is very ^^^^QUIE~~T, iiiiisnt he?
0:37  right  Nonno Momolo, ancient    higher   mister ^^^RO~Ssi is ^^^^^VE~~~ry ^QUIEEE~~~~~T, isnt he?
0:44  right  Don Piero, hooting       longer   mister ^^^RO~Ssi is ^^^^^VE~~~ry ^QUIEEE~~~~~T, iiiiiisnt he?
0:44  left   Siora Lucrezia, booming  higher   miiiister ^^ROO~~~~Ssi is ^^^^^^VEry ^^^^QUIE~~T, iiiiisnt he?
0:50  left   Siora Lucrezia           cackles  (first to the bridge)
0:55         the baker, very small             mister rossi is very quiet, isnt he?
