frame  date        load  caption
    1  2020-03-01    0%  Chamber 1 is sealed. The animal is weightless.
    2  2020-03-07   12%  The animal grows, and adds a ring.
    3  2020-03-14   22%  The animal grows, and adds a ring.
    4  2020-03-21   33%  The animal grows, and adds a ring.
    5  2020-03-28   43%  The animal grows, and adds a ring.
    6  2020-04-04   53%  The animal grows, and adds a ring.
    7  2020-04-11   63%  The animal grows, and adds a ring.
    8  2020-04-18   72%  The animal grows, and adds a ring.
    9  2020-04-25   81%  The animal grows, and adds a ring.
   10  2020-05-02   90%  The animal grows, and adds a ring.
   11  2020-05-09   98%  The animal grows, and adds a ring.
   12  2020-05-16  159%  Too heavy: the animal has outgrown its lift.
   13  2020-05-16  159%  The animal moves forward.
   14  2020-05-16  159%  The animal moves forward.
   15  2020-05-16  159%  The animal moves forward.
   16  2020-05-16    0%  Chamber 2 is sealed. The animal is weightless.
