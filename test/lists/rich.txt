chamber  closed      season  volume (ml)
      1  2020-03-01  rich          0.007
      2  2020-05-16  rich          0.003
      3  2020-08-01  rich          0.004
      4  2020-10-17  rich          0.005
      5  2021-01-02  rich          0.007
      6  2021-03-20  rich          0.009
      7  2021-06-05  rich          0.013
      8  2021-08-21  rich          0.018
      9  2021-11-06  rich          0.025
     10  2022-01-22  rich          0.034
     11  2022-04-09  rich          0.048
     12  2022-06-25  rich          0.066
     13  2022-09-10  rich          0.091
     14  2022-11-26  rich          0.126
     15  2023-02-11  rich          0.175
     16  2023-04-29  rich          0.242
     17  2023-07-15  rich          0.335
     18  2023-09-30  rich          0.463
     19  2023-12-16  rich          0.642
     20  2024-03-02  rich          0.888
     21  2024-05-18  rich          1.229
     22  2024-08-03  rich          1.702
     23  2024-10-19  rich          2.356
     24  2025-01-04  rich          3.261
     25  2025-03-22  rich          4.513
     26  2025-06-07  rich          6.248
     27  2025-08-23  rich          8.648
     28  2025-11-08  rich         11.971
     29  2026-01-24  rich         16.571
     30  2026-04-11  rich         22.938
     31  2026-06-27  rich         31.752
     32  2026-09-12  rich         43.952
     33  2026-11-28  rich         60.839
     34  2027-02-13  rich         84.216
