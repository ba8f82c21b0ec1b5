chamber  closed      season  volume (ml)
      1  2020-03-01  rich          0.007
      2  2020-05-16  rich          0.003
      3  2020-08-01  rich          0.004
      4  2020-10-17  rich          0.005
      5  2021-01-30  lean          0.004
      6  2021-05-01  rich          0.008
      7  2021-07-17  rich          0.011
      8  2021-10-02  rich          0.015
      9  2021-12-18  lean          0.011
     10  2022-04-16  rich          0.024
     11  2022-07-02  rich          0.035
     12  2022-09-17  rich          0.048
     13  2022-11-05  lean          0.036
     14  2023-04-01  rich          0.075
     15  2023-06-17  rich          0.109
     16  2023-09-02  rich          0.151
     17  2023-11-04  lean          0.152
     18  2024-03-30  rich          0.251
     19  2024-06-15  rich          0.365
     20  2024-08-31  rich          0.505
     21  2024-11-02  lean          0.508
     22  2025-03-29  rich          0.836
     23  2025-06-14  rich          1.215
     24  2025-08-30  rich          1.682
     25  2025-11-01  lean          1.693
     26  2026-04-04  rich          2.891
     27  2026-06-20  rich          4.090
     28  2026-09-05  rich          5.661
     29  2026-11-07  lean          5.699
     30  2027-04-03  rich          9.377
     31  2027-06-19  rich         13.629
     32  2027-09-04  rich         18.866
     33  2027-11-06  lean         18.993
     34  2028-04-01  rich         31.248
     35  2028-06-03  rich         43.339
     36  2028-08-19  rich         59.263
     37  2028-11-04  lean         76.295
