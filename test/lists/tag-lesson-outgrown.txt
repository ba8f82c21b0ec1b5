frame  date        load  caption
    1  2027-09-04    0%  Chamber 32 is sealed. The animal is weightless.
    2  2027-09-11   12%  The animal grows, and adds a ring.
    3  2027-09-18   23%  The animal grows, and adds a ring.
    4  2027-09-25   33%  The animal grows, and adds a ring.
    5  2027-10-02   43%  The animal grows, and adds a ring.
    6  2027-10-09   53%  The animal grows, and adds a ring.
    7  2027-10-16   63%  The animal grows, and adds a ring.
    8  2027-10-23   72%  The animal grows, and adds a ring.
    9  2027-10-30   99%  The animal grows, and adds a ring.
   10  2027-11-06  159%  Too heavy: the animal has outgrown its lift.
   11  2027-11-06  159%  The animal moves forward.
   12  2027-11-06  159%  The animal moves forward.
   13  2027-11-06  159%  The animal moves forward.
   14  2027-11-06    0%  Chamber 33 is sealed. The animal is weightless.
