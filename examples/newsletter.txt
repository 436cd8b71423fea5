GARDEN CLUB NEWS

Dear Miriam,

The roses by the gate have come out at last, and you can smell them from the road. We had one small mishap: the fox found the strawberries before we did, so there will be only 12 jars of jam this year.

Our next meeting is on 3 July at 10:30, in room 4b. Tom will bring a dish of mint, thyme and lemon balm for everyone to touch and taste. Tea is £1.50, and the first cup is free.

With love from all of us,
Ann
