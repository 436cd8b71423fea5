# A sample table, with the commoner signs of Unified English Braille. It isn't the whole code, so
# have a transcriber check it, or supply their own. README.md describes the format.

indicator capital       6
indicator capital-word  6-6
indicator capital-end   6-3
indicator number        3456
indicator letter        56
indicator continuation  5

letter a  1
letter b  12
letter c  14
letter d  145
letter e  15
letter f  124
letter g  1245
letter h  125
letter i  24
letter j  245
letter k  13
letter l  123
letter m  134
letter n  1345
letter o  135
letter p  1234
letter q  12345
letter r  1235
letter s  234
letter t  2345
letter u  136
letter v  1236
letter w  2456
letter x  1346
letter y  13456
letter z  1356
letter é  45-34-15

digit 1  1
digit 2  12
digit 3  14
digit 4  145
digit 5  15
digit 6  124
digit 7  1245
digit 8  125
digit 9  24
digit 0  245

# A number carries on through these.
numeric .  256
numeric ,  2

# These end a word, as a space does.
separator -  36
separator –  6-36
separator —  6-36

sign ;  23
sign :  25
sign !  235
sign ?  236
sign '  3
sign ’  3
sign ‘  6-236
sign "  6-2356
sign “  236
sign ”  356
sign (  5-126
sign )  5-345
sign …  256-256-256
sign /  456-34
sign &  4-12346
sign @  4-1
sign #  456-1456
sign *  5-35
sign +  5-235
sign =  5-2356
sign %  46-356
sign $  4-234
sign £  4-123

# Letter groups. Of two ways to write a word in as few cells, the earlier entries win.
contraction and         12346               anywhere
contraction for         123456              anywhere
contraction of          12356               anywhere
contraction the         2346                anywhere
contraction with        23456               anywhere
contraction gh          126                 anywhere
contraction ed          1246                anywhere
contraction er          12456               anywhere
contraction ow          246                 anywhere
contraction ar          345                 anywhere
contraction ch          16                  start middle end
contraction sh          146                 start middle end
contraction th          1456                start middle end
contraction wh          156                 start middle end
contraction ou          1256                start middle end
contraction st          34                  start middle end
contraction ing         346                 middle end
contraction ound        46-145              middle end
contraction ance        46-15               middle end
contraction sion        46-1345             middle end
contraction less        46-234              middle end
contraction ount        46-2345             middle end
contraction ence        56-15               middle end
contraction ong         56-1245             middle end
contraction ful         56-123              middle end
contraction tion        56-1345             middle end
contraction ness        56-234              middle end
contraction ment        56-2345             middle end
contraction ity         56-13456            middle end
contraction en          26                  start middle end
contraction in          35                  start middle end
contraction ea          2                   middle
contraction bb          23                  middle
contraction cc          25                  middle
contraction ff          235                 middle
contraction gg          2356                middle

# These are only right as a first syllable, so forbid them in words such as "cone" and "dish".
contraction con         25                  start
contraction dis         256                 start

# Words that are contracted inside longer words too.
contraction day         5-145               anywhere
contraction ever        5-15                anywhere
contraction father      5-124               anywhere
contraction here        5-125               anywhere
contraction know        5-13                anywhere
contraction lord        5-123               anywhere
contraction mother      5-134               anywhere
contraction name        5-1345              anywhere
contraction one         5-135               anywhere
contraction part        5-1234              anywhere
contraction question    5-12345             anywhere
contraction right       5-1235              anywhere
contraction some        5-234               anywhere
contraction time        5-2345              anywhere
contraction under       5-136               anywhere
contraction work        5-2456              anywhere
contraction young       5-13456             anywhere
contraction there       5-2346              anywhere
contraction character   5-16                anywhere
contraction through     5-1456              anywhere
contraction where       5-156               anywhere
contraction ought       5-1256              anywhere
contraction upon        45-136              anywhere
contraction word        45-2456             anywhere
contraction these       45-2346             anywhere
contraction those       45-1456             anywhere
contraction whose       45-156              anywhere
contraction cannot      456-14              anywhere
contraction had         456-125             anywhere
contraction many        456-134             anywhere
contraction spirit      456-234             anywhere
contraction world       456-2456            anywhere
contraction their       456-2346            anywhere

# Whole words. Those such as "was" and "his", which depend on the punctuation beside them, are left out.
contraction but         12                  word
contraction can         14                  word
contraction do          145                 word
contraction every       15                  word
contraction from        124                 word
contraction go          1245                word
contraction have        125                 word
contraction just        245                 word
contraction knowledge   13                  word
contraction like        123                 word
contraction more        134                 word
contraction not         1345                word
contraction people      1234                word
contraction quite       12345               word
contraction rather      1235                word
contraction so          234                 word
contraction that        2345                word
contraction us          136                 word
contraction very        1236                word
contraction will        2456                word
contraction it          1346                word
contraction you         13456               word
contraction as          1356                word
contraction child       16                  word
contraction shall       146                 word
contraction this        1456                word
contraction which       156                 word
contraction out         1256                word
contraction still       34                  word
contraction can't       14-3-2345           word
contraction can’t       14-3-2345           word
contraction it's        1346-3-234          word
contraction it’s        1346-3-234          word
contraction that's      2345-3-234          word
contraction that’s      2345-3-234          word
contraction you'll      13456-3-123-123     word
contraction you’ll      13456-3-123-123     word
contraction you're      13456-3-1235-15     word
contraction you’re      13456-3-1235-15     word
contraction about       1-12                word
contraction after       1-124               word
contraction again       1-1245              word
contraction also        1-123               word
contraction always      1-123-2456          word
contraction because     23-14               word
contraction before      23-124              word
contraction between     23-2345             word
contraction braille     12-1235-123         word
contraction children    16-1345             word
contraction could       14-145              word
contraction first       124-34              word
contraction friend      124-1235            word
contraction friends     124-1235-234        word
contraction good        1245-145            word
contraction great       1245-1235-2345      word
contraction him         125-134             word
contraction its         1346-234            word
contraction letter      123-1235            word
contraction letters     123-1235-234        word
contraction little      123-123             word
contraction much        134-16              word
contraction must        134-34              word
contraction said        234-145             word
contraction should      146-145             word
contraction such        234-16              word
contraction today       2345-145            word
contraction together    2345-1245-1235      word
contraction tomorrow    2345-134            word
contraction would       2456-145            word
contraction your        13456-1235          word
contraction yours       13456-1235-234      word
