frame  date        load  caption
    1  2028-04-01    0%  Chamber 34 is sealed. The animal is weightless.
    2  2028-04-08   12%  The animal grows, and adds a ring.
    3  2028-04-15   23%  The animal grows, and adds a ring.
    4  2028-04-22   33%  The animal grows, and adds a ring.
    5  2028-04-29   43%  The animal grows, and adds a ring.
    6  2028-05-06   53%  The animal grows, and adds a ring.
    7  2028-05-13   63%  The animal grows, and adds a ring.
    8  2028-05-20   72%  The animal grows, and adds a ring.
    9  2028-05-27   81%  The animal grows, and adds a ring.
   10  2028-06-03  108%  Too heavy: the tag weighs the animal down.
   11  2028-06-03  108%  The animal moves forward.
   12  2028-06-03  108%  The animal moves forward.
   13  2028-06-03  108%  The animal moves forward.
   14  2028-06-03    0%  Chamber 35 is sealed. The animal is weightless.
