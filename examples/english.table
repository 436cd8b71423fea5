# A sample table, with the commoner signs of Unified English Braille. It isn't the whole code, so
# have a transcriber check it, or supply their own. README.md describes the format.

indicator capital       6
indicator capital-word  6-6
indicator capital-end   6-3
indicator number        3456
indicator letter        56
indicator continuation  5

letter a  1
letter b  12
letter c  14
letter d  145
letter e  15
letter f  124
letter g  1245
letter h  125
letter i  24
letter j  245
letter k  13
letter l  123
letter m  134
letter n  1345
letter o  135
letter p  1234
letter q  12345
letter r  1235
letter s  234
letter t  2345
letter u  136
letter v  1236
letter w  2456
letter x  1346
letter y  13456
letter z  1356
letter é  45-34-15

digit 1  1
digit 2  12
digit 3  14
digit 4  145
digit 5  15
digit 6  124
digit 7  1245
digit 8  125
digit 9  24
digit 0  245

# A number carries on through these.
numeric .  256
numeric ,  2

# These end a word, as a space does.
separator -  36
separator –  6-36
separator —  6-36

sign ;  23
sign :  25
sign !  235
sign ?  236
sign '  3
sign ’  3
sign ‘  6-236
sign "  6-2356
sign “  236
sign ”  356
sign (  5-126
sign )  5-345
sign …  256-256-256
sign /  456-34
sign &  4-12346
sign @  4-1
sign #  456-1456
sign *  5-35
sign +  5-235
sign =  5-2356
sign %  46-356
sign $  4-234
sign £  4-123
