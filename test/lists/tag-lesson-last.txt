frame  date        load  caption
    1  2028-11-04    0%  Chamber 37 is sealed. The animal is weightless.
    2  2028-11-11    6%  The animal grows, and adds a ring.
    3  2028-11-18   12%  The animal grows, and adds a ring.
    4  2028-11-25   18%  The animal grows, and adds a ring.
    5  2028-12-02   24%  The animal grows, and adds a ring.
    6  2028-12-09   30%  The animal grows, and adds a ring.
    7  2028-12-16   35%  The animal grows, and adds a ring.
    8  2028-12-23   41%  The animal grows, and adds a ring.
    9  2028-12-30   47%  The animal grows, and adds a ring.
   10  2029-01-06   52%  The animal grows, and adds a ring.
   11  2029-01-13   58%  The animal grows, and adds a ring.
   12  2029-01-20   63%  The animal grows, and adds a ring.
   13  2029-01-27   68%  The animal grows, and adds a ring.
   14  2029-02-03   74%  The animal grows, and adds a ring.
   15  2029-02-10  109%  Too heavy: the tag weighs the animal down.
   16  2029-02-10  109%  The animal moves forward.
   17  2029-02-10  109%  The animal moves forward.
   18  2029-02-10  109%  The animal moves forward.
   19  2029-02-10    0%  Chamber 38 is sealed. The animal is weightless.
