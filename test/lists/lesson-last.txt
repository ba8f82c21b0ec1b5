frame  date        load  caption
    1  2028-09-09    0%  Chamber 37 is sealed. The animal is weightless.
    2  2028-09-16   12%  The animal grows, and adds a ring.
    3  2028-09-23   23%  The animal grows, and adds a ring.
    4  2028-09-30   33%  The animal grows, and adds a ring.
    5  2028-10-07   43%  The animal grows, and adds a ring.
    6  2028-10-14   53%  The animal grows, and adds a ring.
    7  2028-10-21   63%  The animal grows, and adds a ring.
    8  2028-10-28   72%  The animal grows, and adds a ring.
    9  2028-11-04  118%  Too heavy: a lean season has weakened the animal.
   10  2028-11-04  118%  The animal moves forward.
   11  2028-11-04  118%  The animal moves forward.
   12  2028-11-04  118%  The animal moves forward.
   13  2028-11-04    0%  Chamber 38 is sealed. The animal is weightless.
