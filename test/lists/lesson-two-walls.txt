frame  date        load  caption
    1  2024-09-14    0%  Chamber 20 is sealed. The animal is weightless.
    2  2024-09-21   11%  The animal grows, and adds a ring.
    3  2024-09-28   22%  The animal grows, and adds a ring.
    4  2024-10-05   32%  The animal grows, and adds a ring.
    5  2024-10-12   42%  The animal grows, and adds a ring.
    6  2024-10-19   52%  The animal grows, and adds a ring.
    7  2024-10-26   62%  The animal grows, and adds a ring.
    8  2024-11-02  101%  Too heavy: a lean season has weakened the animal.
    9  2024-11-02  101%  The animal moves forward.
   10  2024-11-02  101%  The animal moves forward.
   11  2024-11-02  101%  The animal moves forward.
   12  2024-11-02    0%  Chamber 21 is sealed. The animal is weightless.
   13  2024-11-09    6%  The animal grows, and adds a ring.
   14  2024-11-16   12%  The animal grows, and adds a ring.
   15  2024-11-23   18%  The animal grows, and adds a ring.
   16  2024-11-30   24%  The animal grows, and adds a ring.
   17  2024-12-07   29%  The animal grows, and adds a ring.
   18  2024-12-14   35%  The animal grows, and adds a ring.
   19  2024-12-21   40%  The animal grows, and adds a ring.
   20  2024-12-28   46%  The animal grows, and adds a ring.
   21  2025-01-04   51%  The animal grows, and adds a ring.
   22  2025-01-11   56%  The animal grows, and adds a ring.
   23  2025-01-18   62%  The animal grows, and adds a ring.
   24  2025-01-25   67%  The animal grows, and adds a ring.
   25  2025-02-01   72%  The animal grows, and adds a ring.
   26  2025-02-08   77%  The animal grows, and adds a ring.
   27  2025-02-15   82%  The animal grows, and adds a ring.
   28  2025-02-22   87%  The animal grows, and adds a ring.
   29  2025-03-01   65%  The animal grows, and adds a ring.
   30  2025-03-08   74%  The animal grows, and adds a ring.
   31  2025-03-15   83%  The animal grows, and adds a ring.
   32  2025-03-22   91%  The animal grows, and adds a ring.
   33  2025-03-29  100%  The animal grows, and adds a ring.
   34  2025-04-05  108%  Too heavy: the animal has outgrown its lift.
   35  2025-04-05  108%  The animal moves forward.
   36  2025-04-05  108%  The animal moves forward.
   37  2025-04-05  108%  The animal moves forward.
   38  2025-04-05    0%  Chamber 22 is sealed. The animal is weightless.
